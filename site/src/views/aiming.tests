test "only a first click pays, and never a finger's" {
  (pointer, gesture) = (each(Pointer.all), each(Gesture.all))
  expect (response_to(pointer, gesture) == :pay) == (gesture == :first_click and pointer != :finger)
}
