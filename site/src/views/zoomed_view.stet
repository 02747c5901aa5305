// Her view in a frame that zooms. A phone can't show every name at once at a size that can be read,
// so there it opens zoomed in on the faces.
import extra/zoomable { Zoom, Zoomable }
import ../picture/camera { Camera, picture_height, picture_width }
import ../rules/chart { Chart, Places }
import ../rules/review { Move }
import ../rules/stage { crown_of }
import ./podium_view { PodiumView }

// The farthest name's size on a phone, in pixels, and any name's there in centimeters.
const readable_size = 11.0
const phone_name_size = 8.0 * phone_name_scale
const phone_name_scale = 1.25

// What the page's margins take of the window's width, and the frame's height in its style sheet.
const margins = 26
const least_frame_height = 304.0

pub view ZoomedView(chart: Chart, pins: Places, moves: [Move]) {
  var zoom = Zoom()
  var window_size = Window.size()

  // A phone may be held either way up.
  live width = @window_size.0
  live is_phone = @width <= 640 or (@width <= 960 and @window_size.1 <= 480)
  live opening = if @is_phone {
    readable_zoom(chart, F64(max(@width - margins, 1)))
  } else {
    Zoom()
  }

  live phone_layout = if @is_phone { some((@width, chart.choir.risers.capacity())) } else { none }

  task measure {
    loop {
      await Window.wait_for(["resize"])
      @window_size = Window.size()
    }
  }

  // A move or an absence leaves her looking where she was.
  task open {
    restart on @phone_layout

    @zoom = @opening
  }

  <div class="zoomed-view" class.phone={@is_phone}>
    <Zoomable
      label="Picture of the choir"
      zoom={edit @zoom}
      most={max(4.0, 2.0 * @opening.scale)}
      fills={@is_phone}
    >
      <PodiumView
        chart={chart}
        pins={pins}
        moves={moves}
        name_scale={if @is_phone { phone_name_scale } else { 1.0 }}
      />
    </Zoomable>
    if @is_phone and @zoom.scale > 1.0 {
      <small class="muted">"Drag to look along the rows."</small>
    }
  </div>
}

fn readable_zoom(chart: Chart, width: F64) -> Zoom {
  camera = Camera(chart)
  heads = chart.spots.map(spot => camera.see(crown_of(chart.choir.risers, spot.singer, spot.place)))
  least = heads.map(head => head.scale).min() else return Zoom()
  middle = heads.sum(head => head.y + 30.0 * head.scale) / F64(heads.size)
  scale = max(1.0, readable_size / (phone_name_size * least * width / picture_width))

  // Looking any higher would show what's above the picture.
  whole_height = width * picture_height / picture_width
  highest = min(0.5, 0.5 * max(least_frame_height, whole_height) / (scale * whole_height))
  Zoom(scale: scale, y: max(highest, middle / picture_height))
}
