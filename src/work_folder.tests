import system { FakeDisk }

with Fs, Disk, FileInfo, FileControl = FakeDisk.new()

data GaveUp {}

test "the work folder is empty at first and gone at last, however the work ends" {
  if each(true, false) { Fs.write_file("work/left/over", "from a kill") }
  gives_up = each(true, false)
  answer = borrow("work", _ => {
    expect io.list_names("work").is_empty()
    io.save("work/run-0", "records")
    if gives_up { fail GaveUp {} }
    1
  }) catch GaveUp(_) {
    0
  }

  expect answer == Int(not gives_up) and not io.exists("work")
}

test "a second run is turned away, and removes nothing" {
  borrow("work", _ => {
    io.save("work/run-0", "records")
    expect borrow("work", _ => 0) fails InUse {}
    expect io.read_text("work/run-0") == "records"
  })
}

test "a file or a link by the work folder's name is left alone" {
  Fs.write_file("photos/calf", "a picture")
  if each(true, false) {
    io.save("work", "notes")
  } else {
    file_details.make_symlink("photos", "work")
  }

  expect borrow("work", _ => 0) fails io.Error { reason: :not_folder, .. }
  expect io.exists("work") and io.exists("photos/calf")
}

test "the folders above the work folder aren't made" {
  expect borrow("typo/work", _ => 0) fails io.Error { reason: :missing, .. }
  expect not io.exists("typo")
}
