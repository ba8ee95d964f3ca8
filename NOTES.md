# Notes

## Open questions
None.

## Rules that must always hold
1. No two neighboring pins ever differ by more than the allowed step, however fast or late each motor moves.
2. The bus never carries more rows in a tick than its allowance, and no pin moves without a command.
3. A row that holds a ball never waits while a decorative row is sent.
4. A ball never escapes from its hollow, and never touches another ball.
5. A ball that's sent gets there, whatever is playing, whatever the limit on the picture's wait and however often other balls are sent, and its delivery time is the tick in which it arrived. It's only left, and reported as blocked, if other balls end up barring every way, and never because its way is long or a search was cut short. The settled rules have the one case in which it may wait for good.
6. If the balls leave room on the bus, or the picture's wait has a limit, a still relief ends up shown as it was given, apart from hollows and slopes that are too steep. With a limit, the pins that a hollow has left go back to any frame that stays on show, within the limit plus the time for hops under way to finish and for the pins to move.
7. A call that's refused changes nothing.
8. With any limit, however small, a waiting picture advances in the end.
9. The report of the picture tells the truth about the pins.
10. When every frame is played, none is skipped, or left before it has formed and had its time.
11. A paused picture stays on its frame.
12. A pause takes no time from any frame.
13. Balls that are sent before the same tick, to places where they wouldn't touch, are all delivered in any order of sends, if no ball that stays put is in the way and the table has room to set them aside. README.md says how much room is enough.

## Settled rules
SPEC.md is silent on these, and the owner has accepted them. README.md's Limits has more on the last four.
- Only pins that share a side are neighbors, and balls roll only between those.
- The rows that hold a ball are those of the pin under it, of the pin that it's being passed to, and of their neighbors, which are its walls.
- The step limit wins over priority. A holding row that can't move until a decorative row has isn't sent, and the decorative row may go.
- The allowance is in whole rows for each tick. What a tick doesn't use isn't saved up.
- The animation gives way when the bus is too slow. It skips frames, unless every frame is being played. With no limit on its wait, it stands still for as long as the balls use the whole bus and none is late. Even a still relief waits then.
- Once a new animation is given, no frame is on show until one of its own is taken. So the old frame can't form any more, even if the pins reach it.
- Balls go on during a pause, even once the picture's wait has reached the limit. If the paused frame has formed, they're first held for as long as the picture had been overdue, so that frequent pauses can't freeze it. They may also be held during a pause for the pins that a hollow has left.
- With less room than rule 13 needs, the planner may miss a plan.
- A ball may wait for good if it would shut in one that's redirected forever.
- A table that doesn't fit in memory ends the program.
- A tick has no fixed limit of time.

## Other rules
- The pins start at height 128, and the first tick is tick 1.
- `max_step` is at least 2, since with 1 a hollow's walls would have no slack to move in.
- Heights 0 and 1 in a frame are shown as 2, to leave room for a hollow. In a low relief, hollows are shallower than `hollow_depth`.
- A slope that's too steep becomes a ramp centered on it, so peaks are lowered and pits are raised alike.
- A new frame is taken only after every row has had a turn at the last one, and not while a ball is late, which is once its hop or new hollow has taken 16 ticks.
- While a ball is late, no other starts a hop if holding rows took the whole bus in the last tick. Nor does one start if balls have been late, without a break, for four times as long as the bus takes to move every pin through its whole range.
- A frame *forms* in the first tick that ends with every pin where the smoothed frame and the hollows, as shaped in that tick, put it. It stays formed until a frame is next taken.
- The picture *waits* in a tick if, at its start, the frame that's due isn't on show, or the one on show hasn't formed. With no animation, it doesn't wait. It *advances* if a frame is taken or forms.
- The ticks in which the picture waits add up until it advances, in a row or not, and whether or not a limit is set. A new animation, a pause or a resume doesn't restart the count.
- Once the count reaches the limit, no ball starts a hop until the picture advances, even in a tick in which it doesn't wait.
- A picture that's paused on a frame that has formed doesn't wait, even if a later one was due. Its wait only holds balls back then until the paused ticks in a row number as many as those that the picture has waited with its limit already reached, since it last advanced. They're held again from the resume.
- While there's a limit and the frame on show has formed, paused or not, a decorative row *waits* in each tick whose allowance all goes to other rows, if it has a pin that a hollow has left too low. Its waits add up until it has no such pin. Once any row's reach the limit, no ball starts a hop until every pin is in place again, or the frame is no longer on show. The report doesn't change.
- The limit does nothing else. Hops that are under way finish, new balls are placed, and a ball that's held back keeps its status and its route.
- When every frame is played, the first is due at once. With T ticks a frame, the next is due from the Tth unpaused tick after the last one formed, until it's taken. A lone frame is taken only once, even if it repeats.
- While the animation is paused, the frame on show is the one that's due, and it may still form. If none is on show yet, the one that was due at the pause is still taken.
- Paused ticks don't count toward any frame's time, so after a resume the frame that's due is the one that would be if they hadn't run. All reported times are still the table's own.
- Pausing when paused, resuming when not, and either with no animation do nothing. A still frame, or an animation that has reached its end, can be paused like any other.
- A new animation or still frame ends the pause, unless it's refused.
- A row is sent at most once in a tick, and only if one of its pins will move. The motors finish their moves within the tick.
- A ball sits on one pin, and two balls are never on neighboring pins. The table's edge is a fence.
- A new ball's first hop starts no sooner than `ticks_per_pin` after it was added. A ball can't be taken off the table.
- A ball that's idle or delivered is never moved, so it can block others. One that's traveling or blocked may be moved aside for another.
- Routes are planned in the order that the balls were sent, and a redirected ball goes to the back. The order only changes to get more balls through.
- If a ball would be shut in or out by others that are still on their way, all the routes are planned again, as long as that blocks no other. It isn't done for the same ball twice while any of those others is still on its way.
- Balls are only set aside if one would otherwise be blocked, and if that blocks no other. It's tried first on the balls that have just been planned, and then on all that are on their way, which counts as planning them again.
- Of two balls that are on their way to the same or neighboring pins, one is delivered and the other is blocked.
- A redirected ball first finishes the stretch that it has been cleared for, which is usually one pin. `add_ball` refuses a place on or beside that stretch.
