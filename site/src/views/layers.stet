// Puts the picture's layers into an <svg>.
import ../picture/outlines { tile_size }
import ../picture/scenery { Layer, draw_tile }
import ../rules/tile { TileNumber }

pub view Layers(layers: [Layer]) {
  <g stroke-linecap="round" stroke-linejoin="round">
    for layer in layers {
      <path
        data-paint={layer.paint.name}
        d={layer.path}
        fill={layer.paint.fill}
        stroke={layer.paint.stroke}
        stroke-width={layer.paint.width}
      />
    }
  </g>
}

// A small picture of one tile. Whatever holds it has to name it.
pub view Thumbnail(number: TileNumber) {
  live layers = draw_tile(number)

  <svg class="thumbnail" viewBox="0 0 {tile_size} {tile_size}" aria-hidden="true">
    <Layers layers={@layers}/>
  </svg>
}
