// The flowers that the page comes with.
import ./flower { Flower }
import ./geometry { wedge }
import ./orbit { Orbit }
import ./patch { Patch, Shaping }
import ./rod { Rod }
import ./travel { Travel }

pub data Exhibit { key name: Text, patch: Patch }

pub const exhibits: List<Exhibit> = [
  Exhibit { name: "Lotus", patch: lotus },
  Exhibit { name: "Daisy", patch: daisy },
  Exhibit { name: "Poppy", patch: poppy },
  Exhibit { name: "Trillium", patch: trillium },
  Exhibit { name: "Aster", patch: aster },
  Exhibit { name: "Zinnia", patch: zinnia },
]

const between = wedge / 2

pub const lotus = Patch {
  flower: Flower(6, :cobalt, [
    Rod { color: :ink, radius: 860 },
    Rod { color: :aqua, casing: :jade, radius: 135, stretch: 230, distance: 620, angle: between },
    Rod { color: :ruby, casing: :pearl, radius: 175, stretch: 210, distance: 440 },
    Rod { color: :amber, casing: :pearl, radius: 55, distance: 895 },
    Rod { color: :amber, casing: :cobalt, radius: 190 },
    Rod { color: :pearl, radius: 24, distance: 154, angle: between },
  ]),
  orbit: Orbit { radius: 480 },
}

const daisy = Patch {
  flower: Flower(12, :jade, [
    Rod { color: :aqua, casing: :cobalt, radius: 120, distance: 850, angle: between },
    Rod { color: :pearl, radius: 95, stretch: 380, distance: 520 },
    Rod { color: :amber, radius: 270 },
    Rod { color: :ruby, radius: 26, distance: 200, angle: between },
    Rod { color: :ruby, radius: 70 },
  ]),
  orbit: Orbit { radius: 650 },
  shaping: Shaping { melt: 55, attack: 0, release: 55, room: 45 },
}

const poppy = Patch {
  flower: Flower(5, :pearl, [
    Rod { color: :aqua, casing: :jade, radius: 130, stretch: 220, distance: 690, angle: between },
    Rod { color: :ruby, radius: 290, distance: 490 },
    Rod { color: :amber, radius: 55, stretch: 330, distance: 390 },
    Rod { color: :jade, casing: :ink, radius: 230 },
    Rod { color: :cobalt, radius: 45, distance: 885 },
  ]),
  orbit: Orbit { x: 190, y: -260, radius: 300, squeeze: 20, tilt: 110 },
  shaping: Shaping { melt: 20, attack: 5, release: 20, room: 15 },
}

const trillium = Patch {
  flower: Flower(3, :ink, [
    Rod { color: :cobalt, radius: 760 },
    Rod { color: :aqua, casing: :jade, radius: 200, stretch: 230, distance: 500, angle: between },
    Rod { color: :amber, casing: :pearl, radius: 270, stretch: 180, distance: 480 },
    Rod { color: :ruby, radius: 70, stretch: 280, distance: 470 },
    Rod { color: :ruby, casing: :pearl, radius: 70, distance: 860, angle: wedge / 4 },
    Rod { color: :ruby, casing: :pearl, radius: 70, distance: 860, angle: wedge * 3 / 4 },
    Rod { color: :ruby, casing: :ink, radius: 110 },
  ]),
  orbit: Orbit { radius: 400 },
  shaping: Shaping { breath: 60, melt: 45, attack: 50, release: 70, room: 60 },
}

const aster = Patch {
  flower: Flower(8, :ruby, [
    Rod { color: :amber, radius: 200, distance: 740, angle: between },
    Rod { color: :ink, radius: 760 },
    Rod { color: :cobalt, casing: :aqua, radius: 125, stretch: 320, distance: 560 },
    Rod { color: :pearl, radius: 62, stretch: 400, distance: 390, angle: between },
    Rod { color: :ruby, casing: :amber, radius: 180 },
    Rod { color: :ink, radius: 38, distance: 845, angle: between },
  ]),
  orbit: Orbit { radius: 700, squeeze: 60, tilt: 60 },
  shaping: Shaping { breath: 35, melt: 35, attack: 20, release: 50, room: 40 },
}

// Each ring of petals is nearer in height to the glass behind it, so a note that travels inward
// dies away as a plucked string does.
const zinnia = Patch {
  flower: Flower(7, :cobalt, [
    Rod { color: :ruby, radius: 150, stretch: 150, distance: 750 },
    Rod { color: :amber, radius: 32, stretch: 400, distance: 800, angle: between },
    Rod { color: :aqua, radius: 680 },
    Rod { color: :amber, radius: 125, stretch: 170, distance: 600 },
    Rod { color: :jade, radius: 520 },
    Rod { color: :pearl, radius: 100, stretch: 160, distance: 455 },
    Rod { color: :ink, radius: 350 },
    Rod { color: :pearl, radius: 68, stretch: 235, distance: 310 },
    Rod { color: :amber, casing: :pearl, radius: 150 },
  ]),
  orbit: Orbit { radius: 800 },
  shaping: Shaping { melt: 35, attack: 0, release: 45, room: 35 },
  travel: Travel { is_on: true, end: Orbit { radius: 128 }, time: 45 },
}
