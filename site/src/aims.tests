// The tosses that many of the page's tests make. They're written out, and not looked up in the
// designs, so that a change to a design is noticed.
import ./rules/toss { Toss }

// Where the sliders start.
pub const unaimed = Toss { height: 220, reach: -50, spin: 0 }

// It fills none of the Regatta's gaps.
pub const smash = Toss { height: 290, reach: 0, spin: 0 }

// It fills the Regatta's second and third gaps.
pub const two_sails = Toss { height: 125, reach: -22, spin: -17 }

// The maker's own, for the Regatta, the Goldfish's Marmalade and Ivy, and Commission 1.
pub const all_sails = Toss { height: 125, reach: -25, spin: -50 }
pub const fins = Toss { height: 175, reach: 30, spin: -25 }
pub const weed = Toss { height: 225, reach: -45, spin: 15 }
pub const rosette = Toss { height: 225, reach: 26, spin: 70 }

// The maker's own, for Commission 2.
pub const tree_lagoon = Toss { height: 125, reach: 36, spin: 80 }
pub const tree_picnic = Toss { height: 225, reach: -12, spin: -40 }
