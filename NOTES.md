# Notes

## Rules that must always hold
1. No two neighboring pins ever differ by more than the allowed step, however fast each motor moves or late it starts, as long as it finishes its move within the tick.
2. The bus never carries more rows in a tick than its allowance, and no pin moves without a command.
3. A row that holds a ball never waits while a decorative row is sent.
4. A ball never escapes from its hollow, and never touches another ball.
5. A ball that's sent gets there, whatever is playing, whatever the limit on the picture's wait and however often other balls are sent, and its delivery time is the tick in which it arrived. It's only left, and reported as blocked, if other balls end up barring every way, and never because its way is long or a search was cut short. README.md's Limits has the one case in which it may wait for good.
6. Balls that are sent before the same tick, to places where they wouldn't touch, are all delivered in any order of sends, if no ball that stays put is in the way and the table has the room that README.md asks for.
7. If the balls leave room on the bus, or the picture's wait has a limit, a still relief ends up shown as it was given, apart from hollows and slopes that are too steep.
8. With any limit, however small, a waiting picture advances in the end, and the pins that a hollow has left go back to any frame that stays on show. They do so within the limit, plus the time for hops under way to finish and for the pins to move.
9. The report of the picture tells the truth about the pins.
10. When every frame is played, none is skipped, or left before it has formed and had its time.
11. A paused picture stays on its frame, and a pause takes no time from any frame.
12. A call that's refused changes nothing.

## Other rules
Neither SPEC.md nor README.md gives these.

**Pins and the bus**
- The pins start at height 128, and the first tick is tick 1.
- Only pins that share a side are neighbors. A ball sits on one pin and rolls only to a neighbor, and the table's edge is a fence.
- `max_step` is at least 2, since with 1 a hollow's walls would have no slack to move in.
- The allowance is in whole rows for each tick. What a tick doesn't use isn't saved up.
- The rows that hold a ball are those of the pin under it, of the pin that it's being passed to, and of their neighbors, which are its walls. The step wins over their priority, so one that can't move until a decorative row has isn't sent, and the decorative row may go.

**Frames**
- Heights 0 and 1 in a frame are shown as 2, to leave room for a hollow. In a low relief, hollows are shallower than `hollow_depth`.
- A slope that's too steep becomes a ramp centered on it, so peaks are lowered and pits are raised alike.
- A new frame is taken only after every row has had a turn at the last one, and not while a ball is *late*, which is once its hop or new hollow has taken 16 ticks.
- A frame forms with the hollows as they're shaped in that tick, and stays formed until a frame is next taken. Once a new animation is given, the old frame can't form any more, even if the pins reach it.
- When every frame is played, the first is due at once. With T ticks a frame, the next is due from the Tth unpaused tick after the last one formed, until it's taken. A lone frame is taken only once, even if it repeats.
- A still frame, or an animation that has ended, can be paused too. A second `pause` or `resume` does nothing.

**When no ball starts a hop**
- **For a late ball.** While one is late, no other starts a hop if holding rows took the whole bus in the last tick. Nor does one start if balls have been late, without a break, for four times as long as the bus takes to move every pin through its whole range.
- **For the picture.** Its wait counts each tick at whose start it's waiting, whether or not a limit is set, and with no animation it doesn't wait. The count only restarts when it *advances*, which is when a frame is taken or forms. From when the count reaches the limit until then, balls are held even in a tick in which it doesn't wait. A picture that's paused on a frame that has formed doesn't wait, even if a later one was due. It holds them only until the paused ticks in a row number as many as it has waited with its limit already reached, and then again from the resume.
- **For a trench.** While there's a limit and the frame on show has formed, paused or not, a decorative row waits in each tick whose allowance all goes to other rows, if it has a pin that a hollow has left too low. Its waits add up until it has no such pin. Once any row's reach the limit, balls are held until every pin is in place again, or the frame is no longer on show.

**Balls**
- A new ball's first hop starts no sooner than `ticks_per_pin` after it was added. A ball can't be taken off the table.
- A ball that's idle or delivered is never moved, so it can block others. One that's traveling or blocked may be moved aside for another.
- Routes are planned in the order that the balls were sent, and a redirected ball goes to the back. The order only changes to get more balls through.
- If a ball would be shut in or out by others that are still on their way, all the routes are planned again, as long as that blocks no other. It isn't done for the same ball twice while any of those others is still on its way.
- Balls are only set aside if one would otherwise be blocked, and if that blocks no other. It's tried first on the balls that have just been planned, and then on all that are on their way, which counts as planning them again.
- Of two balls that are on their way to the same or neighboring pins, one is delivered and the other is blocked.
