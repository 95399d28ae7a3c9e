// One picture to keep, with the tray above and the diagram below.
import browser
import widgets/toasts
import ./kitchen
import ./paint/brush { Pen, fresh_pen }
import ./paint/diagram
import ./paint/graphics
import ./paint/tray
import ./rules/figures { Figure }
import ./words

const width = 1000
const margin = 50
const tray_top = 110
const tray_width = 800
const diagram_top = 950
const columns = 6
const column_width = 150
const row_height = 235

pub action save() {
  skip if running

  canvas = document.element("canvas#poster")
  canvas.width = 2 * width
  canvas.height = 2 * (diagram_top + kitchen.figures.size.ceil_div(columns) * row_height + 20)
  blob = await picture_on(canvas) else return toasts.show("The picture couldn't be made.")
  bytes = (await blob.array_buffer()).list()
  Files.download(Files.from_bytes("candy.png", "image/png", bytes))
}

fn picture_on(canvas: HTMLCanvasElement) -> Blob? {
  await graphics.whole_png(try fresh_pen(canvas, F64(width)), paint)
}

fn paint(pen: Pen) {
  pen.fill_style = "#fbefe4"
  pen.fill_rect(0, 0, width, pen.canvas.height)
  pen.text_align = :center
  pen.fill_style = "#bd1640"
  pen.font = "italic bold 44px Georgia, serif"
  pen.fill_text("Pictures Through the Candy", width / 2, 72)

  pen.save()
  pen.translate((width - tray_width) / 2, tray_top)
  pen.scale(F64(tray_width) / tray.size, F64(tray_width) / tray.size)
  tray.paint(pen, kitchen.current.tray, tray.lay_out(kitchen.current.tray))
  pen.restore()

  for figure in kitchen.figures { paint_figure(pen, figure) }
}

fn paint_figure(pen: Pen, figure: Figure) {
  position = figure.number - 1
  caption = words.caption(figure.subject, kitchen.has_several)
  pen.save()
  pen.translate(
    margin + position % columns * column_width,
    diagram_top + position / columns * row_height,
  )
  diagram.paint(pen, figure.subject)
  pen.fill_style = "#5a2a3c"
  pen.font = "bold 16px Georgia, serif"
  pen.fill_text("{figure.number}. {caption.title}", diagram.size / 2.0, 158)
  pen.font = "11px system-ui, sans-serif"
  var y = 175
  for line in caption.detail.split(' ').list().chunks(3) {
    pen.fill_text(line.join(" "), diagram.size / 2.0, y, max_width: diagram.size)
    y += 14
  }

  pen.restore()
}
