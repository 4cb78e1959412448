# Reviews

## 2027-01-08, of 202a80a

### What was tried

All of it was done on the built page, in Chromium.

- 414 generated rooms, rules and layouts, against a model that was written separately. The stretches,
  the length out of reach, the fewest outlets and floor outlets, the advice's verdict and when the
  headline says "Perfect" all agreed. The directions always led to the model.
- The ticket's cases, which came out as it says.
- A doorless room with 32 corners and 544 ft of wall, at reaches of 6, 72 and 600 in. The slowest
  took about a second to load and compare.
- Leaving a field half typed, keys in dialogs, double clicks, and 1,500 random presses and drags,
  with no panic.
- Links that were accepted, declined, damaged and opened in a second tab, Undo after them, full
  storage (the page warns), print mode and a phone's screen.

### Bugs, worst first

**1. The model puts an outlet behind a corner fridge, if the straight wall beside it was drawn in
two pieces.**

- Input: draw a room 16 ft wide and 12 ft deep, with one extra click on the right wall, 1 ft below
  the top corner. Put a fridge at 156 on the top wall, so that it touches that corner. Put a door
  40 in down the right wall, which is 28 from the extra point. Keep the starting rules, and compare.
- Right answer: 4 outlets, as the page says for the same room without the extra click. The fridge
  takes 30 in of the wall beside it, and the 10 in that's left needs none. README.md says that this
  stops at the wall's far end, but the wall goes straight on, and Practice shows no corner there.
- What it did: the fridge takes only 12 in. The page shows a stretch of 2 ft 4 in, says that 5 are
  needed, and advises "add an outlet at 1 ft 2 in from the fridge". That's 26 in down the wall, and
  the plan draws it on the fridge. So the right layout fails.

**2. Keys that are pressed in the link's field move or remove a fixture.**

- Input: in the sample room, go to Set up and press **+ Door**. Click in the field beside **Copy
  link**, and press Shift+Left, as if to select the text. Or press Right, or Backspace.
- Right answer: the keys act on the field's text, and the room stays as it is, as it does when
  Shift+Left is pressed in "Wall reach". The page itself says to select the link by hand when the
  browser won't copy it.
- What it did: Shift+Left selects nothing, and takes the door from the top wall to the wall with the
  archway, so 7 stretches become 8. Right slides it an inch, and Backspace removes it. Each is saved
  with no message, and the link changes under the cursor, so the class would get another exercise.

### For the owner to decide

- **Should the model spend a wall outlet to save a floor outlet?** The ticket asks for as few floor
  outlets as it can, and SPEC.md for the fewest outlets, which README.md puts first. Take a top wall
  of 352 in, with a door in each corner and glass 160 in wide from 96. The model has 2 outlets on that
  stretch, both in the floor. An apprentice with 3, at 5, 12 and 19 ft, has just 1 in the floor. They
  are told to remove it and slide both wall outlets onto the glass, which costs more. The two aims
  clashed on 11 of the 763 generated stretches.
- **Should a corner that's barely blunt count as square?** In bug 1's room without the extra click,
  drag the bottom right corner 6 in to the right. The fridge's corner is then about 92°, so it takes
  none of the wall beside it, and the model has an outlet 20 in down that wall, behind the fridge.
  That's the limit that README.md gives.
- **Should two outlets be allowed on the very same spot?** In the sample room, a double click near
  the countertop's front edge, just outside a wall or on a ruler's figures adds two, and one hides
  the other on both the plan and the ruler. The + button can do so too, beside a long heater. The
  hidden one counts as an extra. A double click on the wall's inner face adds just one.

## 2027-01-08, second review, of 002266a

### What was tried

All of it was done on the built page, in Chromium. The code is as it was for the review above, so
what that found still stands.

- Where things land on the plan in rooms of other shapes: hallways, a passage and a dividing wall.
- 250 generated rooms, each against its mirror image, drawn from another corner. The lengths, the
  counts and the advice's reasons agreed in all but one, which is the first question below.
- 200 drags of walls and corners in invented rooms that had outlets. Each outlet stayed on its wall
  or was named as removed, and Undo and Redo were exact.
- 900 invented rooms. All had a door, and over half of the bedrooms and living rooms had a heater or
  glass.
- Closing a drawn room by a tap or a double click over a hidden button, letting go outside the plan,
  a right click in a drag, and scrolling by a finger on a ruler. None changed anything by mistake.
- Links to a page in a subfolder or with a query, blocked storage (the page warns), printing to PDF,
  high contrast, and dragging in the largest room with glass on every wall (under 0.1 s a move).

### Bugs, worst first

**1. On a dividing wall, each face shows the other's measurement, and the figure covers red.**

- Input: draw a room 30 ft wide and 20 ft deep, with a divider 1 ft thick that comes 12 ft down from
  the top wall, 15 ft from the left. Keep the starting rules. Put outlets 1 and 2 on the divider's
  left face, 1 ft and 11 ft down. Put 3 in the middle of its tip, and 4 on the top wall, 1 ft to the
  right of it.
- Right answer: 10' between outlets 1 and 2, which passes, and a red 13'6" on the right face, with
  its 18 in of red showing. SPEC.md has apprentices see distances measured around corners, and every
  part that's too far colored.
- What it did: the red 13'6" is drawn on the left face, right between outlets 1 and 2. The right face
  says 10', and that figure covers about half of its red. So the plan marks the good gap as too long
  and the bad one as fine. With a door in one face, its marks, such as A1, are on the other side too.
  The ruler and the score are right.

**2. In a hallway, the plan shows the model's outlets on the opposite wall.**

- Input: draw a room 36 ft wide and 3 ft deep. Press **+ Door**, **Try it** and **Compare with the
  fewest**.
- Right answer: each diamond is by the wall that its outlet is on. SPEC.md says that the page shows a
  passing layout, and the ticket that an apprentice can copy it.
- What it did: all 7 diamonds sit on the wall across from their own, and one is in the doorway. Only
  a thin line leads back. Clicking on each gives "An outlet can't go where the door is", and then
  "With 6 outlets, 8 ft 4 in is still out of reach". The ruler and the advice are right.
- The apprentice's outlets meet in the middle of that hallway. Of two that face each other, the later
  hides the earlier, and takes the click.
- A 16 by 12 ft room with a passage 3 ft wide and 14 ft long, going down from its bottom left corner,
  also has the passage's diamonds on the wrong walls.

### For the owner to decide

- **With no clearance, should a room and its mirror image have the same answer?** Take a room 16 ft
  wide and 12 ft deep, with a clearance of 0. With a door at 0 on the top wall and glass 100 in wide
  at 33, the model has no floor outlet, and puts a wall outlet "at 0 in" from the door, in the one
  inch before the glass. With the glass at 59 and the door at 160, it has a floor outlet. One generated
  pair took 11 outlets one way and 10 the other. README.md's rule on a stretch's far end allows this.
- **Should a wall that's moved in and back with the keys leave a countertop as it was?** In a room of
  that size, put a countertop 96 in wide at 12 on the top wall. Click the left wall's length, and
  press Right three times and Left three times. The walls are back, but the countertop is now 108 in
  wide and in the corner, with no message.
- **Should a pinch on the plan zoom?** On a phone it doesn't, and it adds an outlet if the first finger
  lands near a wall.
- **Do high contrast and landscape printing matter?** With forced colors, the rulers and their key
  lose all their red, green and gray, though the plan keeps them. Printed in landscape on Letter
  paper, the first sheet has only the title.
