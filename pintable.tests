// Lets the inspector see the targets and the hollows, which a caller can't.
pub fn surface_of(table: Table) -> read Surface { table.surface }
