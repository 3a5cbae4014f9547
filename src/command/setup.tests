// The tests in this folder run the real main on a simulated machine. This file has what they share.
import server/scenarios { CommandResult }
import ../main

// These are the formats of examples/device.txt.
pub const bfloat = "format bfloat exponent=8 fraction=7 add=20 multiply=16 divide=60 convert=6\n"
pub const half = "format half exponent=5 fraction=10 add=24 multiply=26 divide=90 convert=8\n"

pub const single =
  "format single exponent=8 fraction=23 add=90 multiply=160 divide=520 convert=14\n"

pub const double =
  "format double exponent=11 fraction=52 add=190 multiply=620 divide=2400 convert=24\n"

pub const three_formats = "{bfloat}{half}{single}"

// Adds the price of a fused multiply-add to one of those lines.
pub fn fused(format: Str, price: Int) -> Text { "{format.trim_end()} fused={price}\n" }

pub const third = "system third\n3 = 1\n"
pub const pair = "system pair\n4 1 = 1\n1 3 = 2\n"

// A half can't hold these numbers.
pub const springs =
  "system springs\n210000 -90000 0 = 0\n-90000 165000 -75000 = 120\n0 -75000 75000 = 350\n"

// A half finds the exact answer, but in b - Ax the product 2 * 40000 is too large for it.
pub const large = "system large\n2 -1 = 40000\n0 1 = 40000\n"

// The machine starts with the file `formats`, which has a half and a double, and the file `third`.
pub fn with_tool(scene: fn()) {
  formats = "{half}{double}"
  scenarios.run(main.main, autostart: false, files: [("formats", formats), ("third", third)], scene)
}

pub fn refusal(message: Str) -> CommandResult {
  CommandResult { exit_code: 2, stderr: "cheapest-precision: {message}\n" }
}

pub const caution =
  "This assumes a free, exact test for stopping. Before you build it, try --stop fixed or a share."
