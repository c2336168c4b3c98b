import ./parse { parse_program }

test "additions copy their neighbors' indents and line endings, and leave the rest alone" {
  source = "# demo\r\nfunc main\r\n  f = open a\r\n\th = handle f\r\n   use h  # read\r\nend"
  program = parse_program(source)
  expect add_to_source(source, program, []) == source
  expect add_to_source(source, program, [:keep(0, 3), tie_for(program, 2)])
    == "# demo\r\nfunc main\r\n  f = open a\r\n\ttie f\r\n\th = handle f\r\n   use h  # read\r\n   keep f\r\nend"
}
