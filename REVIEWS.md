# Reviews

## 2027-01-09, at 2bcd0a8

I found one bug that matters and two small ones. None breaks the brief's three rules.

### What was tried

All of this was on the built page in Chromium, apart from the last line.

- 28 random sheets, worked for 2,430 steps with repaints, holds, undo, reloads and handovers, and compared with a separate model after each. The lanes, the alerts and the handover's text always agreed, and all 77 warnings were right about whether the breach could be avoided.
- Sheets with quotes, tabs, line breaks and headings inside a part, a sheet pasted twice, and files that were cut short or not UTF-8.
- Double clicks, keys behind dialogs, Caps Lock, two tabs, full storage, a damaged save, and a phone's screen.
- 600 cars in six lanes of six, with every limit at 1 in 8, both with no holds and with all of them held. No move took over half a second.
- The adviser alone, on sheets that were already well spaced and on sheets with long holds.

### Bugs

**1. The adviser traps an urgent car behind a long hold, when the release that it recommends would make room elsewhere.** Start this with two lanes of two:

    car,place,options,due,ready,held
    1,A,,40,,30
    2,B,,1
    3,B,,2
    4,paint,,3

- Right: release 2, and then park 4 in B. Every car is then on time, and the line stands still for one takt less. That's all within the adviser's six takts, and nothing is traded for it. With "open" in place of 30, it does say "Don't park yet".
- Seen: "Park 4 in lane A", and then "Release 2 from lane B". Following the advice sends 4 in takt 31, 28 takts late.
- It can stop the line too. Give car 1 a due of 70 and a hold until 60, and add `5,paint,,70,1,60` and twenty more paint cars, 6 to 25, where car n is due at n - 2. Following the advice gives 22 late cars and 57 takts standing still. Releasing 2 first, parking 5 in A and the rest in B gives 0 and 36.
- It happens with five lanes of four as well, when the only room is behind the hold. README.md allows that a plan may not be the best, but no controller would accept this one.

**2. The adviser says that a car is due sooner when it isn't.** With two lanes of two, start `car,place,options,due` and the rows `1,A,,5`, `2,B,,5` and `3,paint,,5`.

- Right: a reason that's true. All three cars are due in takt 5.
- Seen: "Park 3 in lane A. It queues behind 1, which is due sooner."

**3. A part with no hold isn't always ignored.** Start `car,place,options,due,held,part` and the row `1,A,,5,,front left wiring harness cover`.

- Right: it starts, since README.md settles that "A part with no hold is ignored".
- Seen: it's refused, with "Line 2: The part has more than 30 characters."

### For the owner to decide

I saw each of these. They look deliberate, or README.md names the gap, but they could hurt a controller.

- **A car behind another can't be repainted.** The ticket asks for any parked car, and SPEC.md's lane order forbids it. In the first shift, 109's button is disabled. If such a car is pulled out on the floor, the board is wrong from then on.
- **A stray quote can lose a car without warning.** Under `car,place,options,due,held,part`, the rows `1,A,,5,open,"axle`, `2,B,,5,3,rim 17"` and `3,C,,5` start a shift of two cars. Car 2's row becomes part of what car 1 lacks. Two ditto marks in the part column do the same. Should a line break in a cell be a fault?
- **A hold that's one cell out of place is dropped without warning.** With all eight columns, `1,A,,5,,,open` has a comma too many and `2,B,sunroof,4,3` has one too few. Both cars start with no hold, and can be released. The ticket asks for the second.
- **A handover doesn't carry the limits,** and its dialog doesn't list them. With sunroofs at 1 in 5, a car that showed "Breaches" shows "Within limits" in a fresh browser, whose form has the usual 1 in 3.
- **New shift replaces a shift in progress without asking.** After a reload, Undo can't bring it back, and its releases are gone.
- **Holding down a lane's release key keeps releasing.** In the first shift, Shift+B sends all three of lane B's cars. A breach still brings its warning.
- **The adviser can make a good order late.** With 200 well-spaced cars, all at the gate and each due four takts after its turn, it sent 50 late from five lanes of four. "No buffer" sent none late, and neither had a breach.

## 2027-01-09, at 1f6f01e

A second review, of what the first left out. I found one bug that matters and three smaller ones. None breaks the brief's three rules. The code hasn't changed since the first review, whose findings aren't repeated here.

### What was tried

- In Chromium, on the built page: dragging by mouse and by touch, and keys pressed in mid-drag. The form's fields, opening files, both downloads and the clipboard. The report after lifts, a save with no sheet, blocked storage, and dialogs left open while another tab plays. Windows from 360 to 1,440 pixels wide.
- A shift of 600 held cars, loaded with 9,990 waits. A move took about 60 ms.
- In a scratch build of the rules alone: 6,000 sheets written by Python's csv module, with mixed separators, quoting, line ends and column orders. Their cars and holds all read back correctly.
- In that build too, the adviser on some 20,000 sheets, mostly in pairs that differed only in how late the cars were. Each case below was then seen on the page, unless it says otherwise.

### Bugs

**1. The adviser stops the line when the waiting cars are very late.** Start this with two lanes of two, and add eight more rows like the last, for cars 5 to 12:

    car,place,options,due,ready,held
    1,A,,20,,10
    2,paint,,20,1,10
    3,paint,,-60,1
    4,paint,,-60,1

- Right: park 2 behind 1, since both are held until takt 10, and send the rest through B. The line never stands still, and nothing is traded for it. With 0 in place of -60, that's just what it advises.
- Seen: "Park 2 in lane B", which puts a held car at the front of the only free lane, and "The line will have to wait a takt", which isn't so. Following it gives 9 takts standing still, against 0 by hand, and each late car is 9 takts later.
- It begins at a due of -59 here. Unlike the first review's bug 1, it needs no full lanes. I saw it with two lanes, and didn't find it with five lanes of four.

**2. A car on a timed hold can't be given an open hold.** Start `car,place,options,due,held,part` and the row `1,A,,5,3,axle`, and press car 1. Car 108 in the first shift is the same.

- Right: its details offer "Hold it until it's lifted". README.md says of an open hold that "In any shift, a parked car's details offer one", as that ticket asked. It's what a controller needs when a promised delivery slips, since the timed hold will free the car by itself.
- Seen: only "The parts have come" and "Repaint it". The way round is to say falsely that the parts have come, and hold it again. The car is then "held for parts", and the axle's name is lost.

**3. On an upright tablet, a car shows the wrong due time.** In a window 768 pixels wide, with two lanes of six, start `car,place,options,due` and the rows `123451,A,,126`, `123452,A,,127` and `123453,A,,128`.

- Right: the front car says "due in 125", and each number can be read. A sheet allows all of these values.
- Seen: it says "due in 1", cut off with no sign that there's more. The tags run into each other, and cover the first digits of the cars' numbers. The front tag also overruns its lane at 820 and 1,133 pixels.

**4. In a narrow window, a long list of overdue cars pushes the advice far out of sight.** In a window of 1,024 by 768, start `car,place,options,due,ready` and the rows `n,paint,,0,1`, for n from 1 to 100.

- Right: the advice and its buttons stay by the board, as they do at 1,440 pixels.
- Seen: the adviser's panel stretches to the list's length, and its first screenful has only its heading and switch. The advice begins 1,850 pixels down the page. "Follow advice" is 3,060 down, and is over 1,000 pixels tall.

### For the owner to decide

- **The adviser can put breaches into an order that had none.** Take 60 paint cars, all ready at 1, with car n due at n + 4. Every third has a sunroof, every fourth a tow bar, every fifth is a hybrid and every second has leather. With five lanes of four and the usual limits, following the advice gives 9 breaches and 21 late cars. Passing them all through lane A gives none of either, as "No buffer" does. In the scratch build, it spoiled 39 of 40 tightly spaced random orders of 100 cars, by up to 24 breaches. README.md allows it to miss a way round a breach, but should it do worse than no buffer?
- **Opening a file after Next shift drops the cars that were just sent.** Finish a sheet whose last car has a sunroof. Next shift fills in the sent rows, and "Open a file" replaces them without a word. A sunroof at a lane's front in that file then shows "Within limits", though it would be the second in a row. Pasting beneath the rows keeps them.
- **A click outside New shift throws away the sheet that was being typed or mended.** It doesn't ask, and the field is empty when the form is opened again.
- **A long wait goes by one takt at a time.** The row `1,paint,,9999,9999`, under `car,place,options,due,ready`, needs 9,998 waits, which at autoplay's pace would be 108 minutes. A paint car's ready can't be changed once the shift has begun.
