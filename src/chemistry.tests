expect Film { rolls_35mm: 1 }.area() == 80
expect Film { rolls_120: 1 }.area() == 80
expect Film { rolls_220: 1 }.area() == 160
expect Film { sheets_4x5: 1 }.area() == 20
expect Film { sheets_5x7: 1 }.area() == 35
expect Film { sheets_8x10: 1 }.area() == 80
expect Film { rolls_35mm: 2, rolls_120: 1, sheets_4x5: 3 }.area() == 300

expect json.try_decode<BookedFilm>(`{}`) is none
expect json.decode<Film>(`{}`).area() == 0
expect json.try_decode<Film>(`{"rolls_35mm":2,"rolls_120":-1}`) is none

test "each roll that's been developed adds the same time, and a sheet adds its share" {
  recipe = Recipe {
    capacity: 1_920,
    base_seconds: 480,
    extra_seconds_per_roll: 15,
    mixing_minutes: 60,
  }

  expect recipe.development_seconds(0) == 480
  expect recipe.development_seconds(20) == 483
  expect recipe.development_seconds(80) == 495
  expect recipe.development_seconds(1_840) == 825
}
