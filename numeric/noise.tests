test "Student's quantile matches the printed tables" {
  few = [(1, 12.706), (2, 4.303), (3, 3.182), (4, 2.776)]
  many = [(5, 2.571), (10, 2.228), (120, 1.980)]
  for (degrees, printed) in few.list() + many.list() {
    expect student_quantile(degrees).is_near(printed, 1e-3)
  }
}
