# Reviews

## 2027-01-08, of 15e0e94

I tried the built page in Chromium, by mouse and touch, from 360 to 1920 wide, with a moved clock
standing in for sleep. I tried odd times, flock sizes and species names, double taps, Undo and Redo,
two tabs (one frozen), full storage, damaged stops, and long notes on paper. With 300 stops of 25
birds, the first screen took 4 seconds, and taps weren't slowed. Those stops' estimates, and their
survey's figures at each radius, agreed with a separate calculation. I didn't try a real phone.

### Bugs, worst first

**1. What she's typing when a count's time runs out can merge and mark birds.**

- Input: with a keyboard, tap two wrens at about 25 m E, and leave the question unanswered. At 9:50,
  type "La" in the stop's name. Just after 10:00, go on with "s".
- Right answer: two birds, and the question still open. She was typing a name, and README.md says
  that an unanswered call counts as a new bird until it's answered.
- What it did: the name stayed "La", and the wrens became one bird, with no notice. That was saved,
  and after a reload there's no Undo.
- It also happens in the species search, where "slaty-backed nightingale-thrush" made two "sang at
  once" marks. And it happens in the notes of one stop when *another* stop's time runs out. There,
  "Light rain, then howler monkeys across the stream and a loud cicada" was cut off after "howler",
  and three wrens became two that "sang at once". Both were typed at five keys a second.

**2. After "No, I stopped early", Undo can leave a bird later than the end of its count.**

- Input: tap a wren at 0:10 and another at 5:02, and delete the second. Let the device sleep past
  10:00, without a reload. Answer **No, I stopped early**, and press Undo.
- Right answer: a count that reaches 5:02, or no bird at 5:02. README.md says that it ends at her
  last record, and a count can't have a bird from after its end.
- What it did: it says "This count ended at 0:10", and charts 1, 0, 1, –, –. The CSV has 10 seconds
  listened, and a bird at second 302. (The last session suspected this from the code.)

**3. Correcting a time twice brings back a question that she has answered.**

- Input: tap a wren 25 m E at 0:10, and one 41 m E at 0:30, and answer **A different bird**. Tap a
  third, 60 m E at 0:50, and leave its question open. Correct that call to 0:20, and then to 0:40.
- Right answer: one open question, about birds 3 and 2. The birds are in their first order again,
  and README.md says that a correction "takes back no answer".
- What it did: it says "1 more to answer", and then asks again whether bird 2 is bird 1.

### For the owner to decide

I saw each of these. README.md allows the first five.

- **A mark stays on the wrong call when a late tap is corrected.** A wren calls at 1:00 and 2:00. A
  second, tapped at 2:10, is marked as singing at once, and then corrected to 1:00. The mark stays
  on the first wren's call at 2:00, and only Undo or deleting a bird removes a mark. Once that call
  is split off, the two calls at 1:00 can be merged. Should a mark be movable?
- **One tap on "No, I stopped early" is final.** It isn't confirmed, Undo doesn't cover it, and such
  a count can't be made full. A slip costs the stop its estimate and its place in a survey's figures.
- **A changed clock gives a full count with no warning.** With the clock set back four minutes at
  5:00, the next bird went in at 1:05, and a count of 14 minutes got "Under 1% missed".
- **With two tabs and full storage, a call can be lost.** One tab failed to save two wrens. With room
  again, the other tab took a toucan, and the first tab's next tap erased it, with no notice.
- **A survey that couldn't be saved is lost at a reload,** and the browser doesn't ask first.
- **A stop saved in another tab empties Undo,** even if it's a different stop. A bird that was just
  deleted can't then be brought back. README.md says that Undo lasts until she leaves or reloads.
- **If the browser refuses to read the saved stops, the page looks like a first visit,** with no
  warning. I saw this only by making IndexedDB fail.
