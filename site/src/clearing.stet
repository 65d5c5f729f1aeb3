// The places to play in.
import ./breeze { Breeze }
import ./geometry { Point }
import ./insect { Swarm }
import ./limb { Limb }

pub table Clearing | title: Str   | weather: Str                  | silk: Size | breeze: Breeze {
  hazel            | "Hazel Gap"  | "A light breeze at your back" | 110        | Breeze { steady: 22.0, gusts: 26.0 }
  birch            | "Birch Ride" | "A wide gap, and a headwind"  | 120        | Breeze { steady: -55.0, gusts: 45.0 }
  pine             | "Pine Ridge" | "A low perch, and wild gusts" | 110        | Breeze { steady: 5.0, gusts: 110.0 }
}

// In each list, the first two are the trunks, and the third ends at the perch.
const hazel_limbs: List<Limb> = [
  Limb(34.0, [(60.0, 700.0), (95.0, 480.0), (55.0, 260.0), (110.0, -30.0)], tip_radius: 13.0),
  Limb(36.0, [(1040.0, 700.0), (1000.0, 500.0), (1050.0, 250.0), (995.0, -30.0)], tip_radius: 13.0),
  Limb(12.0, [(72.0, 330.0), (160.0, 265.0), (240.0, 268.0), (320.0, 235.0)], tip_radius: 3.0),
  Limb(9.0, [(80.0, 160.0), (180.0, 95.0), (290.0, 105.0), (400.0, 65.0)]),
  Limb(12.0, [(80.0, 560.0), (190.0, 485.0), (270.0, 500.0), (370.0, 470.0)]),
  Limb(5.0, [(180.0, 495.0), (230.0, 420.0), (300.0, 375.0)]),
  Limb(10.0, [(1030.0, 180.0), (930.0, 110.0), (830.0, 130.0), (720.0, 90.0)]),
  Limb(12.0, [(1025.0, 370.0), (930.0, 300.0), (850.0, 305.0), (770.0, 255.0)]),
  Limb(4.5, [(880.0, 303.0), (850.0, 240.0), (800.0, 195.0)]),
  Limb(12.0, [(1015.0, 590.0), (910.0, 510.0), (820.0, 525.0), (720.0, 495.0)]),
  Limb(5.0, [(890.0, 513.0), (850.0, 440.0), (785.0, 395.0)]),
]

const birch_limbs: List<Limb> = [
  Limb(24.0, [(70.0, 700.0), (50.0, 430.0), (70.0, 200.0), (45.0, -30.0)], tip_radius: 12.0),
  Limb(
    24.0,
    [(1030.0, 700.0), (1060.0, 450.0), (1035.0, 210.0), (1060.0, -30.0)],
    tip_radius: 12.0,
  ),
  Limb(8.0, [(62.0, 260.0), (130.0, 170.0), (200.0, 140.0), (260.0, 150.0)], tip_radius: 3.0),
  Limb(6.0, [(58.0, 110.0), (130.0, 45.0), (230.0, 35.0)]),
  Limb(8.0, [(55.0, 430.0), (130.0, 345.0), (230.0, 335.0)]),
  Limb(9.0, [(62.0, 620.0), (160.0, 525.0), (240.0, 510.0), (310.0, 530.0)]),
  Limb(8.0, [(1042.0, 190.0), (970.0, 100.0), (890.0, 75.0), (820.0, 95.0)]),
  Limb(3.5, [(925.0, 86.0), (885.0, 125.0), (872.0, 195.0)]),
  Limb(8.0, [(1052.0, 390.0), (975.0, 305.0), (885.0, 300.0)]),
  Limb(9.0, [(1042.0, 590.0), (950.0, 490.0), (880.0, 470.0), (810.0, 490.0)]),
]

const pine_limbs: List<Limb> = [
  Limb(28.0, [(95.0, 700.0), (100.0, 400.0), (88.0, 130.0)], tip_radius: 4.0),
  Limb(36.0, [(1020.0, 700.0), (1035.0, 330.0), (985.0, -30.0)], tip_radius: 16.0),
  Limb(10.0, [(97.0, 490.0), (190.0, 520.0), (270.0, 510.0), (335.0, 475.0)], tip_radius: 3.0),
  Limb(8.0, [(97.0, 355.0), (190.0, 375.0), (280.0, 335.0)]),
  Limb(6.0, [(92.0, 235.0), (160.0, 245.0), (230.0, 205.0)]),
  Limb(12.0, [(1000.0, 95.0), (860.0, 45.0), (700.0, 90.0), (520.0, 60.0)]),
  Limb(4.0, [(740.0, 78.0), (700.0, 125.0), (645.0, 140.0)]),
  Limb(9.0, [(1020.0, 250.0), (930.0, 280.0), (835.0, 250.0)]),
  Limb(10.0, [(1028.0, 400.0), (940.0, 435.0), (860.0, 410.0)]),
  Limb(11.0, [(1024.0, 550.0), (900.0, 595.0), (770.0, 560.0)]),
]

pub fn Clearing.limbs(self) -> [Limb] {
  match self {
    :hazel => hazel_limbs
    :birch => birch_limbs
    :pine => pine_limbs
  }
}

pub fn Clearing.perch(self) -> Point { @limbs()[2].tip() }

// The supper that earns each star, over a whole stay.
pub const star_suppers: List<Size> = [20, 50, 80]

pub fn stars_for(supper: Size) -> Size { star_suppers.count(needed => supper >= needed) }

pub const last_evening = 3

pub type Evening = Int where 1 <= it <= last_evening

// The swarms move from one evening to the next, so that last night's web is never quite enough.
pub fn Clearing.swarms(self, evening: Evening) -> List<Swarm> {
  match (self, evening) {
    (:hazel, 1) => [Swarm(26, :moth, 530.0, 310.0, 120.0), Swarm(2, :beetle, 690.0, 400.0, 50.0)]
    (:hazel, 2) => [
      Swarm(26, :moth, 630.0, 380.0, 110.0), Swarm(3, :luna, 480.0, 160.0, 55.0),
      Swarm(3, :beetle, 450.0, 350.0, 55.0),
    ]
    (:hazel, _) => [
      Swarm(28, :moth, 620.0, 200.0, 105.0), Swarm(4, :luna, 430.0, 440.0, 55.0),
      Swarm(5, :beetle, 570.0, 390.0, 70.0),
    ]
    (:birch, 1) => [Swarm(26, :moth, 640.0, 300.0, 125.0), Swarm(3, :beetle, 400.0, 220.0, 55.0)]
    (:birch, 2) => [
      Swarm(26, :moth, 420.0, 350.0, 110.0), Swarm(3, :luna, 780.0, 190.0, 55.0),
      Swarm(4, :beetle, 660.0, 370.0, 65.0),
    ]
    (:birch, _) => [
      Swarm(28, :moth, 720.0, 400.0, 105.0), Swarm(4, :luna, 360.0, 440.0, 55.0),
      Swarm(6, :beetle, 530.0, 260.0, 80.0),
    ]
    (:pine, 1) => [Swarm(26, :moth, 600.0, 290.0, 120.0), Swarm(3, :beetle, 480.0, 470.0, 55.0)]
    (:pine, 2) => [
      Swarm(24, :moth, 420.0, 240.0, 105.0), Swarm(4, :luna, 750.0, 470.0, 55.0),
      Swarm(5, :beetle, 680.0, 280.0, 75.0),
    ]
    (:pine, _) => [
      Swarm(24, :moth, 700.0, 420.0, 110.0), Swarm(4, :luna, 540.0, 150.0, 55.0),
      Swarm(8, :beetle, 480.0, 340.0, 95.0),
    ]
  }
}
