monitor box { var count; condition filled }

thread producer {
  repeat 2 { enter box { count = count + 1; signal filled } }
}

thread consumer[2] {
  enter box {
    if count == 0 { wait filled }
    assert count > 0, "took from an empty box"
    count = count - 1
  }
}
