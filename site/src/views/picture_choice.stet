// Chooses the picture that stands for a print on its cards.
import uploads
import ../art/picture { Picture }
import ../art/scanning

pub view PictureChoice(edit picture: Picture) {
  var is_unreadable = false

  action trace(file: File) {
    restart if running

    scanned = await scanning.scan(file)
    @is_unreadable = scanned is none
    if scanned is some(shading) { @picture = :traced(shading) }
  }

  <div class="segmented" role="group" aria-label="Picture">
    <button type="button" aria-pressed={@picture == :heron} on.click={@picture = :heron}>
      "Heron"
    </button>
    <button type="button" aria-pressed={@picture == :lighthouse} on.click={@picture = :lighthouse}>
      "Lighthouse"
    </button>
    <uploads.FileButton
      accept="image/*"
      multiple={false}
      aria-pressed={@picture is :traced(_)}
      on.files={for file in value { trace(file) }}
    >
      "Your own…"
    </uploads.FileButton>
  </div>
  if @is_unreadable {
    <small class="danger" role="alert">
      "That file couldn't be read as a picture. Try a PNG or a JPEG."
    </small>
  } else {
    <small class="muted">
      "A sketch or a photo is traced from light to dark, and stays on this device."
    </small>
  }
}
