# Reviews

## 2027-01-08, at ac1268a

I read the code and played the built page in Chromium, with mouse, key and touch events, recording the samples that left it. Nothing was listened to.

These were all as they should be:
- The main figures of Body's cases 1, 2, 3 and 5. On a squeezed Lotus with Body, Room and Volume at 100, no single note came near full scale.
- The colors in One lap against the glass as it's drawn, on 150 random flowers and orbits.
- Eight runs of 220 random steps. After each, the link opened the same patch, Undo reached Lotus, and Escape left silence.
- Keys let go after a control was disabled or removed, a drag with a finger on a key, an interrupted pinch, and restacking rods.
- Damaged and extreme links, Back and Forward, a saved shelf that was cut short, and a shelf of 100 flowers.
- Windows from 320 to 1366 pixels wide, none of which scrolled sideways.

### Bugs

**1. A flower that you made and discard comes back as soon as you pick another.**
- **Input.** On a first visit, set Repeats to 3 and Keep, to 4 and Keep, and to 5 and Keep. Now tidy the shelf: press No. 1, Discard, No. 2, Discard, No. 3, Discard, and then Lotus.
- **Right answer.** None of the three is on the shelf. Each was discarded on purpose, the page said that it was "off the shelf", and Put it back wasn't pressed. README.md's rule for trying another flower has no exception for Discard, but it's there to stop a loss by accident, and it lets off Clear because that's meant.
- **What it did.** The shelf has all three again, as No. 4, No. 5 and No. 6. It happens with one flower too: Repeats 3, Keep, Discard, Daisy and a reload leave No. 1 on the shelf. Pressing Clear after Discard does get rid of one, but nothing says so, and the shelf fills by itself.

**2. When storage is full, the page says to discard another flower, and won't let you.**
- **Input.** Set Repeats to 3 and Keep. Fill the site's local storage (I wrote other keys until it refused). Set Repeats to 5 and press Daisy. The page says "Discard another to make room, or Clear this one." Press No. 1, to discard it.
- **Right answer.** No. 1 can be discarded while the new flower stays, as the message says.
- **What it did.** It refuses No. 1 with the same message. The only Discard button is for the new flower, and after pressing that, No. 1 is still refused. That leaves Clear, which wipes the flower that you're trying to save.

### Named gaps, for the owner to decide

README.md names each of these. The first two go against a "must hold" of Body's ticket.

1. **Should Body be allowed to weaken the pitch during a fade?** It does so even where the glass's own pitch is steady. On Lotus, set Room to 0, Size to 24% and Tilt to 15°, and hold A4, whose pitch has 0.301 without Body. Step Body from 60% to 61%, and it falls to 0.20, and is under 0.301 for 3 ms. At Size 48%, with the same tilt and with Breathe and Body at 100%, it drops from 1.0 to 0.35 twice in every breath, though README.md says that the tone stays steady. At a Tilt of 14° it stays above 0.96, and it was steady on Trillium and Aster as they come.
2. **Should Body change a chord's overtones?** On Lotus with Room at 0 and Squeeze at 2%, hold C4, E4, G4, B4 and D5. Raising Body from 0 to 100% takes C4's third harmonic from 0.806 to 0.767, and its pitch reaches only 0.938.
3. **Should an orbit that only touches a second color get Body?** Open `2.0_0.-500.200.20.0_0.25.0.0.0_6.-1.200.100.500.0`, whose orbit lies inside a ruby rod and touches its outline. A4 has 0.006, which is the named buzz. With Body at 100% it's a full note of 1.0.

The owner has already accepted the next three, which are still as described. Change Repeats in two tabs and close both, and the first tab's flower is gone with no warning. Lotus's older link, cut inside its second rod, opens with two rods and no warning. A lap that nearly repeats sounds an octave high, and the line says so.
