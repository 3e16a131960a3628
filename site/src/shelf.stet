// The album, as a strip of postcards.
import browser
import icons { Icon }
import widgets/toasts
import ./album { Entry }
import ./commands
import ./gauges { percent }
import ./paint/postcard { paint_postcard }

pub view Shelf() {
  if not album.entries.is_empty() {
    <ul class="shelf" aria-label="Saved stages" tabindex="-1">
      for entry in album.entries { <Postcard entry={entry}/> }
    </ul>
  }
}

view Postcard(entry: Entry) {
  name = "stage {entry.number}"

  <li>
    <button class="plain open" aria-label="Open {name}" on.click={commands.open_stage(entry.stage)}>
      <canvas width="320" height="240" on.mount={paint_postcard(element, entry.berg)}></canvas>
    </button>
    <p>"Stage {entry.number} " <small>"{percent(entry.berg.share_left())} left"</small></p>
    <button
      class="ghost icon small"
      aria-label="Download {name}"
      data-tip="Download a picture"
      on.click={download(entry)}
    >
      <Icon name={icons.download}/>
    </button>
    <button
      class="ghost icon small"
      aria-label="Remove {name}"
      data-tip="Remove"
      on.click={album.remove(entry.id)}
    >
      <Icon name={icons.trash_2}/>
    </button>
  </li>
}

action download(entry: Entry) {
  queue if running

  canvas = document.create_element("canvas")
  canvas.width = 1600
  canvas.height = 1200
  paint_postcard(canvas, entry.berg)
  if await canvas.blob("image/png") is some(picture) {
    Files.download(File([picture], "iceberg-stage-{entry.number}.png", type: "image/png"))
  } else {
    toasts.show("This browser wouldn't make the picture.", kind: :error)
  }
}
