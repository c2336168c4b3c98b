func read s
  w = get s file
  h = handle w
  use h  # safe: the stream holds the file
  keep s
end

func main
  w = open data.txt
  s = new
  set s file w
  call read s
end
