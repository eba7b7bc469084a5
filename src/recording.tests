// The server writes its records, and keeps them right.
import server/scenarios { power_loss, write_file }
import ./scene { ask, is_safe, record_of, records_on, upload, with_drives }

with scenarios

const clip = "first steps"

test "each drive has a record of itself and of its videos, and they take none of its room" {
  with_drives([11, 11, 1], () => {
    upload("ann", clip)
    expect ask("ann", "DRIVES")
      == "DRIVE a working 11 11\nDRIVE b working 11 11\nDRIVE c working 1 0\nOK"

    power_loss()
    expect ["a", "b", "c"].map(drive => records_on(drive).size) == [2, 2, 1]
  })
}

test "a drive that won't take a record is left out" {
  with_drives([100, 100, 100], () => {
    write_file("{record_of("b", clip)}/x", "a folder where the file should go")
    upload("ann", clip)
    expect is_safe("ann", clip) and ask("ann", "DRIVES").contains("DRIVE b working 100 0\n")
  })
}
