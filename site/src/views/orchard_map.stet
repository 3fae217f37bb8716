// The map's canvas, with its key under it. The map for walking and the map for planting each
// say what it shows, and what a pick does.
import browser
import ../paint/map_picture { MapPicture }
import ../rules/sight { Spot }
import ./easel { easel }

pub data Pick { spot: Spot, press: PointerEvent }

pub view OrchardMap(shown: fn() -> MapPicture, legend: view(), on.pick: Pick, ...canvas) {
  live map_easel = easel()

  fn paint_map(canvas: HTMLCanvasElement) {
    await @map_easel.keep_painted(
      canvas,
      shown,
      (picture, pen) => picture.paint(pen, @map_easel.size.width),
    )
  }

  fn choose(press: PointerEvent) {
    spot = shown().spot_at(press.x / press.width, press.y / press.height) else return
    on.pick(Pick { spot, press })
  }

  <figure>
    // A click is only a shortcut, since the arrows reach every spot too.
    <div role="presentation" on.click={choose(event)}>
      <canvas
        id="map"
        role="application"
        tabindex="0"
        on.mount={await paint_map(element)}
        ...
      ></canvas>
    </div>
    legend()
  </figure>
}
