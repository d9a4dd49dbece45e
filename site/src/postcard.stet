// A picture of the grove as it stands, to keep or to send to a friend.
import browser
import ./paint/scene { Scene, Viewing }
import ./rules/game { Game }
import ./session

const picture_width = 1800
const picture_height = 750
const border = 36
const caption_height = 84

// Long enough for a new scene's poses to settle and its blossom to open.
const settling_seconds = 2.0

pub action download() {
  skip if running

  play = copy session.play
  png = await framed(snapshot(play), play).blob("image/png") else return
  Files.download(File([png], "{play.site.title()}, day {play.day}.png", type: "image/png"))
}

fn blank_canvas(width: Int, height: Int) -> HTMLCanvasElement {
  canvas = document.create_element("canvas")
  canvas.width = width
  canvas.height = height
  canvas
}

fn snapshot(play: Game) -> HTMLCanvasElement {
  canvas = blank_canvas(picture_width, picture_height)
  pen = canvas.get_context("2d") else return canvas
  var picture = Scene()
  picture.advance(play, settling_seconds, Viewing {
    pace: 0.0,
    shows_guides: false,
    prefers_stillness: false,
  })

  picture.draw(pen, play)
  canvas
}

fn framed(picture: HTMLCanvasElement, play: Game) -> HTMLCanvasElement {
  card = blank_canvas(picture_width + 2 * border, picture_height + border + caption_height)
  pen = card.get_context("2d") else return card
  pen.fill_style = "#fffaf0"
  pen.fill_rect(0, 0, card.width, card.height)
  pen.draw_image(picture, border, border)

  baseline = card.height - 30
  pen.fill_style = "#3a2417"
  pen.font = "bold 34px Georgia, serif"
  pen.fill_text("{play.site.title()}, day {play.day}", border, baseline)
  pen.font = "italic 28px Georgia, serif"
  pen.text_align = :right
  pen.fill_text("Topiary by Juma, Amara and Toto", card.width - border, baseline)
  card
}
