import ./sketches { survey_with_land }

test "the coarse picture has land, shaded sea and three letters" {
  var survey = survey_with_land([55, 14, 0, 3, 0, 0, 0, 30, 0])
  survey[33 * 14] = :sea(9)
  expect coarse(Chart.from_survey(survey)) == """
    +-----------+-----------+-----------+
    |###########|###########|           |
    |###########|###        |           |
    |###########|    [A]    |           |
    |###########|           |           |
    |###########|           |           |
    +-----------+-----------+-----------+
    |###        |           |           |
    |           |           |           |
    |    [B]    |           |           |
    |           |           |           |
    |           |           |           |
    +-----------+-----------+-----------+
    |           |###########|           |
    |           |###########|           |
    |           |####[C]#   |           |
    |           |           |           |
    |:          |           |           |
    +-----------+-----------+-----------+
    """
}

test "a picture can be all land or all sea" {
  picture = coarse(Chart.from_survey(survey_with_land([each(0, 55); 9])))
  expect picture.lines().map(line => line.size) == List.filled(19, 37)
}

test "a whole picture outlines the crop" {
  expect whole(List.filled(9 * 9, Sounding.land), 9, :outline(5)) == """
    +---------+
    |#########|
    |#########|
    |#########|
    |######+-+|
    |######|#||
    |######+-+|
    |#########|
    |#########|
    |#########|
    +---------+
    """
}

test "arrows point at the center without hiding it" {
  var survey = List.filled(9 * 3, Sounding.sea(1))
  survey[13] = :land
  expect whole(survey, 9, :center) == """
    +---------+
    |    v    |
    | -->#<-- |
    |    ^    |
    +---------+
    """
}
