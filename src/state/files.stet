// Stores a run's file of recipients in pieces, by the run's id and the piece's number.
part of state

const upload_bytes = 256 << 10

pub fn State.save_upload(edit self, id: Str, file: [u8]) {
  @remove_upload(id)
  for number, bytes in file.chunks(upload_bytes).list() {
    @uploads.insert((id, number), Private(id, Upload { bytes }))
  }
}

pub fn State.uploaded_file(self, open: OpenRun) -> Text {
  var bytes = List<u8>()
  for row in @uploads.all().under(open.id) { bytes.append(open.read(row.value()).bytes) }
  bytes.into_text() else panic("the file was checked when it was uploaded")
}

pub fn State.remove_upload(edit self, id: Str) { _ = @uploads.remove_range(:under(id)) }
