// The colors of a commission's picture. The sky pales from `sky` through `haze` to `glow`. The
// motif is mostly `deep` and `rich`, and its petals are `pale`, so that the dark gaps stand out on
// them.
pub table Palette | sky: Literal | haze: Literal | glow: Literal | deep: Literal | rich: Literal
    | accent: Literal | pale: Literal {
  noon   | "#5fa8d8" | "#8cc8e0" | "#c4e4ea" | "#1d5f66" | "#2f9a8f" | "#f7b731" | "#fbf1dc"
  dawn   | "#d98ca6" | "#f2b9a0" | "#fadcb4" | "#5c3549" | "#a8476a" | "#f5bd2a" | "#fdf3e0"
  night  | "#1f2f63" | "#2f4f96" | "#5a83c4" | "#17565c" | "#35a59a" | "#f7c234" | "#f6e9b8"
  honey  | "#e09a32" | "#f2bf55" | "#fbe2a0" | "#27458c" | "#3f7cc4" | "#d9502f" | "#fdf6e6"
  dusk   | "#7d68ad" | "#b7a6d2" | "#e9c6d2" | "#2c6140" | "#62a34e" | "#f08a3a" | "#fcefc8"
  lagoon | "#1c8a9c" | "#57c0c9" | "#b4e3dc" | "#8e3b22" | "#dd7a35" | "#f7cd4a" | "#fbefd2"
  ember  | "#9c3230" | "#d4613a" | "#f2a55e" | "#233a6b" | "#2a8fb0" | "#f9d05a" | "#fbf0da"
  meadow | "#74ad72" | "#abd08e" | "#e2edb8" | "#542d66" | "#9259a8" | "#f3a72e" | "#fbeee6"
}
