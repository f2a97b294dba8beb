# Reviews

## 2027-01-08, at ac1268a

I read the code and played the built page in Chromium, with mouse, key and touch events, recording the samples that left it. Nothing was listened to.

These were all as they should be:
- The main figures of Body's cases 1, 2, 3 and 5. On a squeezed Lotus with Body, Room and Volume at 100, no single note came near full scale.
- The colors in One lap against the glass as it's drawn, on 150 random flowers and orbits.
- Eight runs of 220 random steps. After each, the link opened the same patch, Undo reached Lotus, and Escape left silence.
- Keys let go after a control was disabled or removed, a drag with a finger on a key, an interrupted pinch, and restacking rods.
- Damaged and extreme links, Back and Forward, a saved shelf that was cut short, and a shelf of 100 flowers.
- Windows from 320 to 1366 pixels wide, none of which scrolled sideways.

### Bugs

**1. A flower that you made and discard comes back as soon as you pick another.**
- **Input.** On a first visit, set Repeats to 3 and Keep, to 4 and Keep, and to 5 and Keep. Now tidy the shelf: press No. 1, Discard, No. 2, Discard, No. 3, Discard, and then Lotus.
- **Right answer.** None of the three is on the shelf. Each was discarded on purpose, the page said that it was "off the shelf", and Put it back wasn't pressed. README.md's rule for trying another flower has no exception for Discard, but it's there to stop a loss by accident, and it lets off Clear because that's meant.
- **What it did.** The shelf has all three again, as No. 4, No. 5 and No. 6. It happens with one flower too: Repeats 3, Keep, Discard, Daisy and a reload leave No. 1 on the shelf. Pressing Clear after Discard does get rid of one, but nothing says so, and the shelf fills by itself.

**2. When storage is full, the page says to discard another flower, and won't let you.**
- **Input.** Set Repeats to 3 and Keep. Fill the site's local storage (I wrote other keys until it refused). Set Repeats to 5 and press Daisy. The page says "Discard another to make room, or Clear this one." Press No. 1, to discard it.
- **Right answer.** No. 1 can be discarded while the new flower stays, as the message says.
- **What it did.** It refuses No. 1 with the same message. The only Discard button is for the new flower, and after pressing that, No. 1 is still refused. That leaves Clear, which wipes the flower that you're trying to save.

### Named gaps, for the owner to decide

README.md names each of these. The first two go against a "must hold" of Body's ticket.

1. **Should Body be allowed to weaken the pitch during a fade?** It does so even where the glass's own pitch is steady. On Lotus, set Room to 0, Size to 24% and Tilt to 15°, and hold A4, whose pitch has 0.301 without Body. Step Body from 60% to 61%, and it falls to 0.20, and is under 0.301 for 3 ms. At Size 48%, with the same tilt and with Breathe and Body at 100%, it drops from 1.0 to 0.35 twice in every breath, though README.md says that the tone stays steady. At a Tilt of 14° it stays above 0.96, and it was steady on Trillium and Aster as they come.
2. **Should Body change a chord's overtones?** On Lotus with Room at 0 and Squeeze at 2%, hold C4, E4, G4, B4 and D5. Raising Body from 0 to 100% takes C4's third harmonic from 0.806 to 0.767, and its pitch reaches only 0.938.
3. **Should an orbit that only touches a second color get Body?** Open `2.0_0.-500.200.20.0_0.25.0.0.0_6.-1.200.100.500.0`, whose orbit lies inside a ruby rod and touches its outline. A4 has 0.006, which is the named buzz. With Body at 100% it's a full note of 1.0.

The owner has already accepted the next three, which are still as described. Change Repeats in two tabs and close both, and the first tab's flower is gone with no warning. Lotus's older link, cut inside its second rod, opens with two rods and no warning. A lap that nearly repeats sounds an octave high, and the line says so.

## 2027-01-08, at 2f6ae88

A second look at the same code, in places that the review above left. I played the built page in headless Chromium, with no GPU and with emulated touch, and measured the sound. Nothing was listened to.

These were all as they should be:
- Body's cases 4 and 6. All 173 cuts of case 6's link were refused, and the whole link opened in an emptied browser.
- The copies of Lotus's rods and the overtones that are allowed, for 2 to 12 repeats, round and squeezed.
- Pitch, overtones, silence in one color and Zinnia's pluck, at 22.05, 44.1 and 96 kHz.
- Leaving for another page and coming Back, with and without the browser's cache of pages. The patch stayed, and so did a flower that another tab had kept meanwhile.
- Two tabs that each kept six flowers in the same few seconds, and Enter held down on Keep.
- Turning Travel on with the network down, Escape in the help, and Edit rods with 40 rods.

### Bugs

**1. If the network is down for the first note, the page is silent until a reload, and blames https.**
- **Input.** Open the page for the first time, and let it finish loading. Drop the connection for a second, and tap A4 meanwhile. Then play with the connection back.
- **Right answer.** The keys sound once the connection is back. The browser can make the sound, and the address is one that README.md allows.
- **What it did.** Four more notes over the next 25 s were all silent. The page kept saying "This browser couldn't start the sound. Check that the page's address begins with https." A reload brings the sound back, but nothing says so, and it ends Undo.

**2. A pinch throws the orbit off center if the fingers land outside it.**
- **Input.** On Lotus in a touch window 390 pixels wide, put two fingers down together, 220 pixels apart on a diagonal, with the orbit midway between them. Bring them evenly 30% closer.
- **Right answer.** Size goes from 48% to 33.6%, and the orbit stays centered. README.md says that a pinch sizes it, and that's what happens when the fingers begin 187 pixels apart.
- **What it did.** The orbit also jumped toward the first finger, to 52% of the radius from the middle, and stayed there. The lap went from six repeats to none, so the voice changed altogether. A small orbit is easier to miss: at Size 10%, spreading two fingers from 102 pixels apart moved it 30% off center.

**3. A key that's down as you leave the page is stuck when you come back.**
- **Input.** With Hold off, hold H, which is A4, and press the mouse's Back button to go to an earlier page. Let go of H there, and press Forward.
- **Right answer.** Silence, since "a note stops once nothing holds it".
- **What it did.** A4 was lit, and still at its full 0.854 six seconds later. Escape stops it.

**4. Large flowers on the shelf slow down every other flower, and the tune drags.**
- **Input.** Keep a flower of 40 cased rods and 12 repeats ten times, with a different Tilt each time. I used the one in `everyKeyOnTheHeaviestTrip`, in test/listen.mjs. Reload at 1280 by 800, press Lotus, and play the tune.
- **Right answer.** Lotus plays as it does with an empty shelf, at 60 frames a second and 220 ms a beat. README.md's Limits say that such a flower is slow to change, and not that it slows the others.
- **What it did.** It drew 14 frames a second, and the beats took from 276 to 442 ms. With 30 kept, it drew 6, and they took from 363 to 742 ms. Ten flowers of 20 rods gave 31 frames, and 100 Lotuses gave 58. The page's own thread was busy throughout, but a machine with a GPU may do better.

**5. Opening a kept flower's own link puts it on the shelf twice.**
- **Input.** On Lotus, remove the first rod in Edit rods, and press Keep and Copy link. Open that link, and then a link to any other flower.
- **Right answer.** The shelf has only No. 1. A link shelves your flower if something about it is new, and nothing is.
- **What it did.** After its own link, No. 1 was no longer marked, and the button said Keep in place of Discard. The second link shelved the same flower again, as No. 2.

### For the owner to decide

1. **Should the page say when Travel's sound isn't ready?** README.md says that notes keep their old sound until the stops are found, which takes "longer the first time". That has no limit on a slow connection. I played Lotus, held up the download of the Wasm for 15 s, and pressed Zinnia. For all that time A4 had Lotus's sound, at 0.854, while the line said "A4 rests at this stop, which is all pearl."
2. **Should the whole slice fit on a phone that's held sideways?** At 844 by 390 it's 296 pixels tall, and there are 238 above the play bar, so no scrolling shows all of it. The first screen has only its top edge, and no orbit.
