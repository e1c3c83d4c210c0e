test "Student's quantile matches the printed tables" {
  for (degrees, printed) in [(1, 12.706), (4, 2.776), (5, 2.571), (10, 2.228), (120, 1.980)] {
    expect student_quantile(degrees).is_near(printed, 1e-3)
  }
}
