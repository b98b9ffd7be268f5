// The options. Their comments are what --help prints.
import cli
import ./clean { Settings }
import ./color { Percentage }
import ./look { Points }
import ./near { Tolerance }
import ./snap { Request }

// Replaces manual formatting in tagged copy with named styles, without changing how it looks.
pub data Options {
  files: Files,                      // the tagged copy, or several with --out-dir
  styles: cli.File,                  // the house style sheet
  out: cli.File?,                    // save the cleaned copy here instead of printing it
  out_dir: cli.File?,                // save each cleaned copy in this folder, under its own name
  adopt: cli.File?,                  // adopt the suggested styles, and save the new sheet here
  snap: List<Request>,               // change near matches: all, sizes, colors, or one value
  size_within: SizeTolerance = 0.5,  // how far from a house size is near
  color_within: ColorTolerance = 3,  // how far from a house color, in each channel, is near
  suggest_at: Uses = 3,              // suggest a style for an exception with this many uses
}

pub type Files = List<cli.File> where it.size > 0
pub type SizeTolerance = Points where it >= 0, "can't be negative"
pub type ColorTolerance = Percentage where 0 <= it <= 100, "has to be from 0 to 100"
pub type Uses = Int where it >= 1, "has to be at least 1"

pub Options is cli.Cli {
  files as "COPY",
  styles as "-s --styles SHEET",
  out as "-o --out FILE",
  out_dir as "--out-dir FOLDER",
  adopt as "--adopt FILE",
  snap as "--snap WHAT",
  size_within as "--size-within POINTS",
  color_within as "--color-within PERCENT",
  suggest_at as "--suggest-at USES"
}

// The sheet, and then each copy.
pub fn Options.inputs(self) -> List<cli.File> { [@styles] + @files }

pub fn Options.settings(self) -> Settings {
  Settings {
    tolerance: Tolerance { size: @size_within, color: @color_within },
    snap: @snap,
    suggest_at: @suggest_at,
    adopts: @adopt is not none,
  }
}
