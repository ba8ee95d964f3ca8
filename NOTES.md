# Notes

## Open questions
SPEC.md is silent on these. Each has the answer that the package gives today.
- **Are diagonal pins neighbors?** No. Pins are neighbors if they share a side, and balls roll only between those.
- **Which rows hold a ball?** The rows of the pin under it, of the pin that it's being passed to, and of their neighbors, which are its walls.
- **What if a holding row can't move until a decorative row has?** The step limit wins. The holding row isn't sent, since its command would change nothing, and the decorative row may go.
- **What is the bus's allowance counted in?** Whole rows in each tick. What a tick doesn't use isn't saved up.

## Rules that must always hold
1. No two neighboring pins ever differ by more than the allowed step, however fast or late each motor moves.
2. The bus never carries more rows in a tick than its allowance, and no pin moves without a command.
3. A row that holds a ball never waits while a decorative row is sent.
4. A ball never escapes from its hollow, and never touches another ball.
5. A ball with a way to its destination gets there, whatever is playing, and its delivery time is the tick in which it arrived.
6. A still relief ends up shown as it was given, apart from hollows and slopes that are too steep.
