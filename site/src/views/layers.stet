// Puts the picture's layers into an <svg>.
import ../picture/scenery { Layer }

pub view Layers(layers: [Layer]) {
  <g stroke-linecap="round" stroke-linejoin="round">
    for layer in layers {
      <path
        data-paint={layer.paint.name}
        d={layer.path}
        fill={layer.paint.fill}
        stroke={layer.paint.stroke}
        stroke-width={layer.paint.width}
      />
    }
  </g>
}
