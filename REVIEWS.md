# Reviews

## 2027-01-09, at 2bcd0a8

I found one bug that matters and two small ones. None breaks the brief's three rules.

### What was tried

All of this was on the built page in Chromium, apart from the last line.

- 28 random sheets, worked for 2,430 steps with repaints, holds, undo, reloads and handovers, and compared with a separate model after each. The lanes, the alerts and the handover's text always agreed, and all 77 warnings were right about whether the breach could be avoided.
- Sheets with quotes, tabs, line breaks and headings inside a part, a sheet pasted twice, and files that were cut short or not UTF-8.
- Double clicks, keys behind dialogs, Caps Lock, two tabs, full storage, a damaged save, and a phone's screen.
- 600 cars in six lanes of six, with every limit at 1 in 8, both with no holds and with all of them held. No move took over half a second.
- The adviser alone, on sheets that were already well spaced and on sheets with long holds.

### Bugs

**1. The adviser traps an urgent car behind a long hold, when the release that it recommends would make room elsewhere.** Start this with two lanes of two:

    car,place,options,due,ready,held
    1,A,,40,,30
    2,B,,1
    3,B,,2
    4,paint,,3

- Right: release 2, and then park 4 in B. Every car is then on time, and the line stands still for one takt less. That's all within the adviser's six takts, and nothing is traded for it. With "open" in place of 30, it does say "Don't park yet".
- Seen: "Park 4 in lane A", and then "Release 2 from lane B". Following the advice sends 4 in takt 31, 28 takts late.
- It can stop the line too. Give car 1 a due of 70 and a hold until 60, and add `5,paint,,70,1,60` and twenty more paint cars, 6 to 25, where car n is due at n - 2. Following the advice gives 22 late cars and 57 takts standing still. Releasing 2 first, parking 5 in A and the rest in B gives 0 and 36.
- It happens with five lanes of four as well, when the only room is behind the hold. README.md allows that a plan may not be the best, but no controller would accept this one.

**2. The adviser says that a car is due sooner when it isn't.** With two lanes of two, start `car,place,options,due` and the rows `1,A,,5`, `2,B,,5` and `3,paint,,5`.

- Right: a reason that's true. All three cars are due in takt 5.
- Seen: "Park 3 in lane A. It queues behind 1, which is due sooner."

**3. A part with no hold isn't always ignored.** Start `car,place,options,due,held,part` and the row `1,A,,5,,front left wiring harness cover`.

- Right: it starts, since README.md settles that "A part with no hold is ignored".
- Seen: it's refused, with "Line 2: The part has more than 30 characters."

### For the owner to decide

I saw each of these. They look deliberate, or README.md names the gap, but they could hurt a controller.

- **A car behind another can't be repainted.** The ticket asks for any parked car, and SPEC.md's lane order forbids it. In the first shift, 109's button is disabled. If such a car is pulled out on the floor, the board is wrong from then on.
- **A stray quote can lose a car without warning.** Under `car,place,options,due,held,part`, the rows `1,A,,5,open,"axle`, `2,B,,5,3,rim 17"` and `3,C,,5` start a shift of two cars. Car 2's row becomes part of what car 1 lacks. Two ditto marks in the part column do the same. Should a line break in a cell be a fault?
- **A hold that's one cell out of place is dropped without warning.** With all eight columns, `1,A,,5,,,open` has a comma too many and `2,B,sunroof,4,3` has one too few. Both cars start with no hold, and can be released. The ticket asks for the second.
- **A handover doesn't carry the limits,** and its dialog doesn't list them. With sunroofs at 1 in 5, a car that showed "Breaches" shows "Within limits" in a fresh browser, whose form has the usual 1 in 3.
- **New shift replaces a shift in progress without asking.** After a reload, Undo can't bring it back, and its releases are gone.
- **Holding down a lane's release key keeps releasing.** In the first shift, Shift+B sends all three of lane B's cars. A breach still brings its warning.
- **The adviser can make a good order late.** With 200 well-spaced cars, all at the gate and each due four takts after its turn, it sent 50 late from five lanes of four. "No buffer" sent none late, and neither had a breach.
