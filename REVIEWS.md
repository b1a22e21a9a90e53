# Reviews

The five bugs below have since been fixed. The owner has left the other points as they are, and
README.md gives them under "Limits".

## 2027-01-08, of 15e0e94

I tried the built page in Chromium, by mouse and touch, from 360 to 1920 wide, with a moved clock
standing in for sleep. I tried odd times, flock sizes and species names, double taps, Undo and Redo,
two tabs (one frozen), full storage, damaged stops, and long notes on paper. With 300 stops of 25
birds, the first screen took 4 seconds, and taps weren't slowed. Those stops' estimates, and their
survey's figures at each radius, agreed with a separate calculation. I didn't try a real phone.

### Bugs, worst first

**1. What she's typing when a count's time runs out can merge and mark birds.**

- Input: with a keyboard, tap two wrens at about 25 m E, and leave the question unanswered. At 9:50,
  type "La" in the stop's name. Just after 10:00, go on with "s".
- Right answer: two birds, and the question still open. She was typing a name, and README.md says
  that an unanswered call counts as a new bird until it's answered.
- What it did: the name stayed "La", and the wrens became one bird, with no notice. That was saved,
  and after a reload there's no Undo.
- It also happens in the species search, where "slaty-backed nightingale-thrush" made two "sang at
  once" marks. And it happens in the notes of one stop when *another* stop's time runs out. There,
  "Light rain, then howler monkeys across the stream and a loud cicada" was cut off after "howler",
  and three wrens became two that "sang at once". Both were typed at five keys a second.

**2. After "No, I stopped early", Undo can leave a bird later than the end of its count.**

- Input: tap a wren at 0:10 and another at 5:02, and delete the second. Let the device sleep past
  10:00, without a reload. Answer **No, I stopped early**, and press Undo.
- Right answer: a count that reaches 5:02, or no bird at 5:02. README.md says that it ends at her
  last record, and a count can't have a bird from after its end.
- What it did: it says "This count ended at 0:10", and charts 1, 0, 1, –, –. The CSV has 10 seconds
  listened, and a bird at second 302. (The last session suspected this from the code.)

**3. Correcting a time twice brings back a question that she has answered.**

- Input: tap a wren 25 m E at 0:10, and one 41 m E at 0:30, and answer **A different bird**. Tap a
  third, 60 m E at 0:50, and leave its question open. Correct that call to 0:20, and then to 0:40.
- Right answer: one open question, about birds 3 and 2. The birds are in their first order again,
  and README.md says that a correction "takes back no answer".
- What it did: it says "1 more to answer", and then asks again whether bird 2 is bird 1.

### For the owner to decide

I saw each of these. README.md allows the first five.

- **A mark stays on the wrong call when a late tap is corrected.** A wren calls at 1:00 and 2:00. A
  second, tapped at 2:10, is marked as singing at once, and then corrected to 1:00. The mark stays
  on the first wren's call at 2:00, and only Undo or deleting a bird removes a mark. Once that call
  is split off, the two calls at 1:00 can be merged. Should a mark be movable?
- **One tap on "No, I stopped early" is final.** It isn't confirmed, Undo doesn't cover it, and such
  a count can't be made full. A slip costs the stop its estimate and its place in a survey's figures.
- **A changed clock gives a full count with no warning.** With the clock set back four minutes at
  5:00, the next bird went in at 1:05, and a count of 14 minutes got "Under 1% missed".
- **With two tabs and full storage, a call can be lost.** One tab failed to save two wrens. With room
  again, the other tab took a toucan, and the first tab's next tap erased it, with no notice.
- **A survey that couldn't be saved is lost at a reload,** and the browser doesn't ask first.
- **A stop saved in another tab empties Undo,** even if it's a different stop. A bird that was just
  deleted can't then be brought back. README.md says that Undo lasts until she leaves or reloads.
- **If the browser refuses to read the saved stops, the page looks like a first visit,** with no
  warning. I saw this only by making IndexedDB fail.

## 2027-01-08, of c9ee873

The code is as it was for the review above, so its bugs stand, and I looked elsewhere. In Chromium,
I tried where a finger's tap lands, upright and sideways, and dialogs left open. I also tried Back
and Forward, killing the browser during a count, starting it offline, odd text in the CSV, and a
Spanish browser. About 1,800 random steps on the built page lost no call, merged no marked pair, and
were undone and redone exactly. With the processor slowed four times, a tap took 0.1 seconds at a
stop of 150 calls, and 0.5 at one of 400. Touch was Chromium's emulation, and not a real phone.

### Bugs, worst first

**1. On a touch screen, a call near another bird's marker is recorded in the wrong place.**

- Input: by touch, at 390 by 844, start a stop in a survey of 50 m. Tap a wren at 42 m E. Pick Great
  Tinamou, and tap 58 m E, which is outside the 50 m ring. Let the count finish.
- Right answer: a tinamou at 58 m, and no row for it in the survey, since a bird counts only if its
  first call was within the radius. A mouse at the same point gives that, and so does the same touch
  if the wren is in the west.
- What it did: it recorded 49 m E, and the CSV has that. The survey gives the tinamou 1.27 per
  hectare. There's no warning, and a call's place can't be corrected.
- It goes the other way too: beside a bird at 60 m, a tap at 42 m went in at 51 m. Of 40 taps at
  random places from 10 to 90 m, 19 were moved by over 3 m, and three crossed the 25 or 50 m ring.

**2. "End early" is ignored if it's confirmed after 10:00, and the count becomes a full one.**

- Input: at a stop in a survey, tap six wrens in the first minute, 45 m away and well apart. Press
  **End** at 4:00, and leave "End this count early?" open, with the page awake. At 10:30, press
  **End early**.
- Right answer: no estimate, or at least the question of whether she listened. She has said twice
  that she ended early, and README.md says that this "never makes it a full count".
- What it did: the dialog closed, and left a full count with "Under 1% missed". The CSV has 600
  seconds listened, and the survey uses the stop, with a range of 7.64 to 7.65 wrens per hectare.
  **Call it incomplete** is offered, but nothing says that her answer was dropped.

### For the owner to decide

- **The "95%" range can be too narrow when few birds are missed.** I simulated 2,000 counts of 100
  birds, each with an even chance of being heard in each period. The range held the true number
  missed in 84% of them. With 20 birds it was 95%. That was on a copy of the formula, which matched
  the page on three counts. A survey's range for a species comes from the same interval.
- **Two singers that are tapped together can go in as one bird, or none.** A second tap on the same
  spot within about 0.4 seconds is dropped, and two fingers at once record nothing. Neither gives a
  notice, and README.md tells her to "tap both singers".
- **Unanswered questions don't show in a CSV, or on the first screen.** Six calls from one tree,
  never answered, are six wrens there, with "Under 1% missed". The stop's and the survey's screens
  flag them, but someone who is sent the file can't tell.
- **A pause of any length still gives a full count.** One that was paused at about 2:00 and resumed
  a day later got an estimate and a place in its survey, with nothing to show the gap.
- **Undo and Redo cover part of the pad on a small screen.** At 844 by 390 or 320 by 568, they hide
  the south-southwest from about 83 m out. A tap there at 95 m brought back a bird that was undone.
- **A flock's size that's refused still replaces the old one.** Typing "1.200" over 40 says "This
  isn't valid", and saves a flock of 1. In a Spanish browser, "1,200" saves 1 as well.
