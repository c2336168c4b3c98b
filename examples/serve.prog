# A server that uses one socket at a time. Its helper returns a handle, and forgets the wrapper.

func connect
  w = open sock
  h = handle w
  return h
end

func main
  n = input
  label next
  h = call connect
  use h
  n = sub n 1
  if n next
end
