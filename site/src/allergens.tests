test after_press {
  none, :soy, true              => [:soy]
  [], :soy, true                => [:soy]
  [:soy], :peanuts, true        => [:peanuts, :soy]
  [:peanuts, :soy], :soy, false => [:peanuts]
  [:soy], :soy, false           => none
  [:soy], none, true            => []
  [], none, false               => none
}

test "unticking a box that another tab has already cleared changes nothing" {
  expect after_press([:soy], none, false) == [:soy]
  expect after_press([], :soy, false) == []
}
