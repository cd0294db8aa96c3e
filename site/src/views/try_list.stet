// The visitor's tries, folded away behind a button so that they don't hide the shape.
import browser
import icons { Icon }
import widgets/floating { Placement }
import widgets/menus
import ../picture/thumbnail
import ../state/challenge

pub view TryList() {
  live listed = challenge.tries.listed

  <menus.Menu class="tries small" popup_class="try-list" placement={Placement { align: :end }}>
    view label() {
      <Icon name={icons.history}/>
      "Tries"
    }
    for attempt in @listed {
      <menus.MenuItem on.click={challenge.bring_back(attempt)}>
        <canvas
          width={thumbnail.width}
          height={thumbnail.height}
          aria-hidden="true"
          on.mount={paint(element, attempt.picture)}
        ></canvas>
        <span class="which">
          <small>"Try {attempt.number}"</small>
          " {attempt.shape.label}"
          if attempt.gravity != :ours { <small>" {attempt.gravity.label} gravity"</small> }
        </span>
        <span class="how-well">
          " {attempt.score.percent()}%"
          if attempt.is_best_of(@listed) { " " <span class="badge primary">"Best"</span> }
        </span>
      </menus.MenuItem>
    }
  </menus.Menu>
}

fn paint(canvas: HTMLCanvasElement, picture: [u8]) {
  pen = canvas.get_context("2d") else return
  pen.put_image_data(ImageData(Uint8ClampedArray(picture), thumbnail.width), 0, 0)
}
