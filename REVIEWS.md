# Reviews

## 2027-01-08, at a203b81, after Restore was added

### What I tried
- **The built page in Chromium,** by mouse, touch, pen and keyboard: Restore with an empty and a full barge, pinches, a canceled touch, S in mid-stroke, keys after the focus had moved, double clicks, and losing the GPU with the logbook open.
- **The logbook,** with nine real tides in nine sizes of window, and sorted by each column, though only the tide's number differed between the rows. The picked number, its rides and both buttons were always in sight.
- **The toolbar,** against the one with two tools, in 540 sizes of window by touch and by mouse. It's never larger.
- **Thirty-six generated earthworks** on the three rivers, each with a whole tide. Nothing panicked, everyone lined up in water, and sweeping with Restore always gave back the natural ground exactly. Six were run again by "Use this ground", and gave the same rides.

I had no real phone, pen or GPU, so their input was emulated.

### Bugs
**1. A mouse or pen that's only hovering takes over a finger's stroke, and digs or restores across the map.** This needs a laptop with a touch screen, or a tablet with a pen.
- **Input.** Open a fresh page at 1280 by 720, with a touch screen. Leave the mouse at (1040, 152), and press none of its buttons. Put a finger on the field at (560, 492). A quarter of a second later, move the mouse by one pixel. After another quarter, lift the finger, which hasn't moved.
- **The right answer** is one pit under the finger, as when the mouse lies still. The barge then reads 18,191 m³. Nobody dragged anything, and a passing pointer isn't a stroke.
- **What it did.** It dredged a canal from the finger toward the mouse, which is 1.5 km away, through both banks of the river. The barge was full, at 300,000 m³. A hovering pen does the same.
- **With Restore,** dig a small pit at each of those two places, press 3, set the largest Reach, and do the same. Only the pit under the finger should be filled, which leaves 7,722 m³ on the barge. Both were filled, and the barge read 0 m³. So it takes out work that the player never dragged over, which the ticket's second rule is there to prevent.

One Undo takes either back.

### For the owner to decide
I saw each of these, and you could fairly want them as they are.
1. **Should Restore be able to fill a pit straight after a tide?** The barge is always empty then, so a tap on a pit changes nothing until you restore a heap or dredge. That follows from never making mud, and the heading explains it. But while a tide is shown on the map, the heading doesn't, and the tool just seems dead. If the barge runs out partway, the pit is left half filled.
2. **Should a finger on the toolbar count toward a pinch?** On a phone, the surfers wait just above it. At 390 by 800, I put one finger on the barge's gauge and one on the map at (195, 520), and spread them. Nothing zoomed, and the second finger dredged about 29,000 m³, whichever landed first. You asked that a pinch dig nothing, but named only the heading, the rides and the side view.
3. **Should a double click on a button that goes away dig?** At 1280 by 720, the second click of one on "Use this ground" landed on the map and dredged 1,667 m³. The ground was then no longer that tide's, and the sea couldn't come in. "Show on map" and "Show all tides" do the same. Undo takes it back.
4. **Is it all right for a quick drag of Restore to cut a corner on a slow machine?** The ring goes straight between the moves that the browser delivers, and a busy browser merges them. Here, an L-shaped drag that took 0.6 seconds left 1,895 of 15,041 m³ unfilled in a pit at its corner. The pit was as wide as the ring, and smaller ones were filled.
