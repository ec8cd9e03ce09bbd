// The colors of rhythm, from violet for the slowest to rose for the fastest.
import shading { Rgb, floor, rgb }
import ./rules/clock { Tempo }

// These are five beats a minute apart, starting at 43. A river that has been won is about gold.
const spectrum = [
  rgb(0.55, 0.16, 1.7),
  rgb(0.03, 0.55, 1.5),
  rgb(0.02, 0.8, 0.4),
  rgb(0.42, 0.72, 0.03),
  rgb(1.25, 0.56, 0.02),
  rgb(1.4, 0.27, 0.02),
  rgb(1, 0.14, 0.1),
  rgb(1, 0.1, 0.32),
  rgb(1, 0.16, 0.7),
]

pub fn color_of(tempo: Tempo) -> Rgb {
  along = (tempo - 430).clamp(0, (spectrum.size - 1) * 50 - 1)
  spectrum[along / 50].mix(spectrum[along / 50 + 1], F32(along % 50) / 50)
}
