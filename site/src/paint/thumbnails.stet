// The small picture of an earlier candy, on a canvas of its own size.
import browser
import ../rules/thumbnail { Thumbnail, flavors_in, side }
import ./brush { Pen }

pub fn paint(pen: Pen, picture: Thumbnail) {
  image = pen.create_image_data(side, side)
  image.data.update(pixels => {
    for i, pixel in flavors_in(picture) {
      taste = pixel else continue
      for channel, level in [taste.red, taste.green, taste.blue, 255] {
        pixels[4 * i + channel] = level
      }
    }
  })

  pen.put_image_data(image, 0, 0)
}
