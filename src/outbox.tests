test "only frames are dropped, and only when the terminal is far behind" {
  var backlog = Backlog.new()
  backlog.add(Chunk { kind: :frame, bytes: List.filled(max_frame_bytes, u8('x')) })
  backlog.add(Chunk { kind: :control, bytes: "\x07".bytes })
  expect not backlog.drop_stale_frames()

  backlog.add(Chunk { kind: :frame, bytes: "y".bytes })
  expect backlog.drop_stale_frames()

  backlog.add(Chunk { kind: :frame, bytes: "z".bytes })
  backlog.close()
  expect backlog.next() is :ok(bytes) and bytes == "\x07z"
  expect backlog.next() is :done
}
