func main
  file = open data.txt
  fd = handle file
  use fd
end
