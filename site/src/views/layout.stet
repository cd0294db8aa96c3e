// Measures the page as it's laid out now, so that the camera can keep things clear of the controls.
import browser
import shading { vec2 }
import ../geometry/area { Area }
import ../picture/screen { Screen }

// A menu and the help are left out, since they're only there for a moment.
pub fn measure(sky: HTMLCanvasElement) -> Screen {
  Screen {
    size: area_of(sky).size().max(vec2(1, 1)),
    controls: areas_of(".panel, .help, .tries"),
    words: areas_of("hgroup, .census"),
  }
}

fn areas_of(selector: Str) -> List<Area> {
  document.query_selector_all(selector).map(it => area_of(it)).filter(area => not area.is_empty())
}

fn area_of(element: Element) -> Area {
  box = element.get_bounding_client_rect()
  Area { low: vec2(F32(box.left), F32(box.top)), high: vec2(F32(box.right), F32(box.bottom)) }
}
