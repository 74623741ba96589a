# Reviews

## 2027-01-08, at a203b81, after Restore was added

### What I tried
- **The built page in Chromium,** by mouse, touch, pen and keyboard: Restore with an empty and a full barge, pinches, a canceled touch, S in mid-stroke, keys after the focus had moved, double clicks, and losing the GPU with the logbook open.
- **The logbook,** with nine real tides in nine sizes of window, and sorted by each column, though only the tide's number differed between the rows. The picked number, its rides and both buttons were always in sight.
- **The toolbar,** against the one with two tools, in 540 sizes of window by touch and by mouse. It's never larger.
- **Thirty-six generated earthworks** on the three rivers, each with a whole tide. Nothing panicked, everyone lined up in water, and sweeping with Restore always gave back the natural ground exactly. Six were run again by "Use this ground", and gave the same rides.

I had no real phone, pen or GPU, so their input was emulated.

### Bugs
**1. A mouse or pen that's only hovering takes over a finger's stroke, and digs or restores across the map.** This needs a laptop with a touch screen, or a tablet with a pen.
- **Input.** Open a fresh page at 1280 by 720, with a touch screen. Leave the mouse at (1040, 152), and press none of its buttons. Put a finger on the field at (560, 492). A quarter of a second later, move the mouse by one pixel. After another quarter, lift the finger, which hasn't moved.
- **The right answer** is one pit under the finger, as when the mouse lies still. The barge then reads 18,191 m³. Nobody dragged anything, and a passing pointer isn't a stroke.
- **What it did.** It dredged a canal from the finger toward the mouse, which is 1.5 km away, through both banks of the river. The barge was full, at 300,000 m³. A hovering pen does the same.
- **With Restore,** dig a small pit at each of those two places, press 3, set the largest Reach, and do the same. Only the pit under the finger should be filled, which leaves 7,722 m³ on the barge. Both were filled, and the barge read 0 m³. So it takes out work that the player never dragged over, which the ticket's second rule is there to prevent.

One Undo takes either back.

### For the owner to decide
I saw each of these, and you could fairly want them as they are.
1. **Should Restore be able to fill a pit straight after a tide?** The barge is always empty then, so a tap on a pit changes nothing until you restore a heap or dredge. That follows from never making mud, and the heading explains it. But while a tide is shown on the map, the heading doesn't, and the tool just seems dead. If the barge runs out partway, the pit is left half filled.
2. **Should a finger on the toolbar count toward a pinch?** On a phone, the surfers wait just above it. At 390 by 800, I put one finger on the barge's gauge and one on the map at (195, 520), and spread them. Nothing zoomed, and the second finger dredged about 29,000 m³, whichever landed first. You asked that a pinch dig nothing, but named only the heading, the rides and the side view.
3. **Should a double click on a button that goes away dig?** At 1280 by 720, the second click of one on "Use this ground" landed on the map and dredged 1,667 m³. The ground was then no longer that tide's, and the sea couldn't come in. "Show on map" and "Show all tides" do the same. Undo takes it back.
4. **Is it all right for a quick drag of Restore to cut a corner on a slow machine?** The ring goes straight between the moves that the browser delivers, and a busy browser merges them. Here, an L-shaped drag that took 0.6 seconds left 1,895 of 15,041 m³ unfilled in a pit at its corner. The pit was as wide as the ring, and smaller ones were filled.

## 2027-01-08, at 53391b9, a second look

### What I tried
The last review kept mostly to Restore and to touch, so I looked at the tide, the figures and long sessions.
- **Dams, weirs, bars, ditches and deep holes** on the Sabrina, in 24 whole tides through the rules. Nothing panicked, and no rider was carried more than about 7 m seaward.
- **The built page in Chromium.** I won the Sabrina by mouse, cut the Serpent's necks, changed river in mid-ride, and resized a running tide to windows from 1 by 1 to 7,680 by 300. That tide's rides didn't change.
- **Letting go** of each of the mouse's three buttons over the toolbar, over the menu and outside the window, and holding two at once. No tool was left working.
- **A page left alone for 110 tides,** with its clock sped up. It grew by about 45 KB a tide. In that logbook, the picked tide stayed in sight at the top, middle and foot of the list, in four windows and with each one turned.
- **Sorting** four different tides by their totals, longest rides, surfers, finishers and mud. Each order was right.

The GPU was in software, with most drawing skipped between pictures. The code hasn't changed, so the last review's bug is still open.

### Bugs
Both begin on a fresh page at 1280 by 720, on the Sabrina. Neither loses any work.

**1. The side view leaves out a dam, and shows a trench in a field as the river.**
- **Input.** With the first Reach, dredge from (520, 552) to (680, 552), which is a trench in a southern field. Press 2, and drag from (560, 250) to (560, 430), which dams the river 1,400 m from the sea. These are the same kind of earthworks as in the ticket's case 2.
- **The right answer** is a bank 5 m above low water at 1,400 m, since the picture is "The river from the side". It shows just that if the trench runs from (600, 552) to (760, 552) instead.
- **What it did.** It showed an open river with no dam. From 1,380 to 1,420 m, its bed was 1.2 to 1.4 m below low water. The only water there is the landlocked trench, over 500 m from midstream.

**2. Behind a dam, surfers line up in a landlocked pit.**
- **Input.** With the largest Reach, hold Dredge at (340, 116) for a second and a half, which makes a pond in a northern field. Fill the barge by a drag from (600, 592) to (760, 592). With Dump and the smallest Reach, press at (280, 92), and drag quickly up to (280, 64) and down to (280, 656). That walls off the estuary 700 m from the sea.
- **The right answer** is six surfers in the river, which is still full of water at the lineup. README.md says that they line up "not in a landlocked pit", and "wait in the river, whatever ponds, shoals and bars are generated around them".
- **What it did.** Mara and Sol lined up in the pond, some 400 m from the river. A shorter dam, from (300, 220) to (300, 540), put them there too. It cost no ride, since nobody got one behind either dam.

### For the owner to decide
I saw each of these, and you could fairly want them as they are.
1. **Should the advice notice that it's been followed?** I banked off the Great Pool and the creek, won, and then dammed the river at 930 m. The heading said "Tomas rode 57 m. The Great Pool and the creek strand the riders. Dredge mud, and bank both off." Both were banked off already, and nobody had come near either.
2. **Should a surfer wait in a dead-end ditch?** I cut one from the sea to 1,000 m, along a line 250 m from the map's northern edge, and left the river open. Sol lined up in it, and rode 195 m in place of 1,184 m.
3. **Should the last of a load all land on the ring's northern side?** I dumped 21,291 m³ with the largest Reach, in an eastward drag of 15 pixels a frame at 60 frames a second. Of that, 21,183 m³ landed north of the pointer's path. A slow drag spreads it far more evenly.
4. **Should the flag stay in sight after a win?** At 1280 by 720, its pole is then at the window's right edge, and nearly all of the pennant is cut off.
5. **Should the shortcuts work after the list of rivers is dismissed?** I opened it and pressed Escape. It kept the focus, and then 2 and S did nothing.
