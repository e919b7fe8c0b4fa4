import ../picture { Pixel }
import ../png/pictures { Picture }
import ../samples
import ../turn { Turn }

test "a ground's table has its ink's exact color at every shade" {
  color: Pixel = each([255; 4], [0, 1, 254, 255], [9, 130, 222, 255])
  artwork = Picture { width: 1, height: 1, pixels: [color] }
  ground = Ground(samples.front_of(artwork, Turn { girth: 9, outer_width: 1, middle: 1 }))
  for shade in 0..=light.full {
    expected = paint_pixel([0; 4], ink.of_color(color), subpixels, u16(shade), no_shine)
    expect color_in(ground.colors[shade / 4], u32(shade)).le_bytes()[..3] == expected[..3]
  }
}
