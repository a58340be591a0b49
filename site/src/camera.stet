// The part of the map that's in view. People pan and zoom it, and so does the rest of the page.
import extra/zoomable { Zoom, Zoomable }
import ./rules/geometry { Point }
import ./sample/wrenfield { height, width }

var zoom = Zoom()

pub fn pan_to(point: Point) { zoom_to(point, @zoom.scale) }

pub fn zoom_to(point: Point, scale: F64) {
  @zoom = Zoom(scale: scale, x: point.x / width, y: point.y / height)
}

pub fn show_all() { @zoom = Zoom() }

pub view Frame(children: view()) {
  <Zoomable label="Map of Wrenfield" class="map" zoom={edit @zoom} fills wheel_zooms most={6.0}>
    children()
  </Zoomable>
}
