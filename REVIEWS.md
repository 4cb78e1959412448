# Reviews

## 2027-01-08, of 202a80a

### What was tried

All of it was done on the built page, in Chromium.

- 414 generated rooms, rules and layouts, against a model that was written separately. The stretches,
  the length out of reach, the fewest outlets and floor outlets, the advice's verdict and when the
  headline says "Perfect" all agreed. The directions always led to the model.
- The ticket's cases, which came out as it says.
- A doorless room with 32 corners and 544 ft of wall, at reaches of 6, 72 and 600 in. The slowest
  took about a second to load and compare.
- Leaving a field half typed, keys in dialogs, double clicks, and 1,500 random presses and drags,
  with no panic.
- Links that were accepted, declined, damaged and opened in a second tab, Undo after them, full
  storage (the page warns), print mode and a phone's screen.

### Bugs, worst first

**1. The model puts an outlet behind a corner fridge, if the straight wall beside it was drawn in
two pieces.**

- Input: draw a room 16 ft wide and 12 ft deep, with one extra click on the right wall, 1 ft below
  the top corner. Put a fridge at 156 on the top wall, so that it touches that corner. Put a door
  40 in down the right wall, which is 28 from the extra point. Keep the starting rules, and compare.
- Right answer: 4 outlets, as the page says for the same room without the extra click. The fridge
  takes 30 in of the wall beside it, and the 10 in that's left needs none. README.md says that this
  stops at the wall's far end, but the wall goes straight on, and Practice shows no corner there.
- What it did: the fridge takes only 12 in. The page shows a stretch of 2 ft 4 in, says that 5 are
  needed, and advises "add an outlet at 1 ft 2 in from the fridge". That's 26 in down the wall, and
  the plan draws it on the fridge. So the right layout fails.

**2. Keys that are pressed in the link's field move or remove a fixture.**

- Input: in the sample room, go to Set up and press **+ Door**. Click in the field beside **Copy
  link**, and press Shift+Left, as if to select the text. Or press Right, or Backspace.
- Right answer: the keys act on the field's text, and the room stays as it is, as it does when
  Shift+Left is pressed in "Wall reach". The page itself says to select the link by hand when the
  browser won't copy it.
- What it did: Shift+Left selects nothing, and takes the door from the top wall to the wall with the
  archway, so 7 stretches become 8. Right slides it an inch, and Backspace removes it. Each is saved
  with no message, and the link changes under the cursor, so the class would get another exercise.

### For the owner to decide

- **Should the model spend a wall outlet to save a floor outlet?** The ticket asks for as few floor
  outlets as it can, and SPEC.md for the fewest outlets, which README.md puts first. Take a top wall
  of 352 in, with a door in each corner and glass 160 in wide from 96. The model has 2 outlets on that
  stretch, both in the floor. An apprentice with 3, at 5, 12 and 19 ft, has just 1 in the floor. They
  are told to remove it and slide both wall outlets onto the glass, which costs more. The two aims
  clashed on 11 of the 763 generated stretches.
- **Should a corner that's barely blunt count as square?** In bug 1's room without the extra click,
  drag the bottom right corner 6 in to the right. The fridge's corner is then about 92°, so it takes
  none of the wall beside it, and the model has an outlet 20 in down that wall, behind the fridge.
  That's the limit that README.md gives.
- **Should two outlets be allowed on the very same spot?** In the sample room, a double click near
  the countertop's front edge, just outside a wall or on a ruler's figures adds two, and one hides
  the other on both the plan and the ruler. The + button can do so too, beside a long heater. The
  hidden one counts as an extra. A double click on the wall's inner face adds just one.
