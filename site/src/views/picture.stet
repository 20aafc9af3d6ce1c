// The part of a mosaic that's already tiled. Each patch is a flat color, under translucent tiles
// that shade it and draw its grout.
import ../content/designing { Lay, Patch }
import ./tesserae

pub view Picture(patches: [Patch]) {
  <svg class="picture" viewBox="0 0 400 400" aria-hidden="true">
    for i, patch in patches key i {
      // Patches that are laid alike share the first one's tiles.
      first = patches.find_where(other => other.lay == patch.lay) else i
      <defs>
        <clipPath id="patch-{i}"><path d={patch.outline}/></clipPath>
        if first == i { <g id="tiles-{i}"><Tiles lay={patch.lay}/></g> }
      </defs>
      <path d={patch.outline} fill={patch.color}/>
      <use href="#tiles-{first}" clip-path="url(#patch-{i})"/>
      <path class="contour" d={patch.outline}/>
    }
  </svg>
}

view Tiles(lay: Lay) {
  for shade, outlines in tesserae.shaded_paths(lay) key shade {
    <path class="tiles shade-{shade}" d={outlines}/>
  }
}
