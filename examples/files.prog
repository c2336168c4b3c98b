# A small file library. Its wrappers close their descriptors when they're collected.

func read file
  fd = handle file
  use fd
end

func write file
  fd = handle file
  use fd
end

func main
  data = open data.txt
  log = open log.txt
  logger = new
  set logger output log
  call write log  # The logger holds this wrapper.
  keep logger
  wanted = input
  if wanted reading
  return
  label reading
  call read data  # Nothing holds this one.
end
