import time
import ./copy_names { copy_name, copy_path, timed_name }
import ./schedule { Look }

const look = Look { scene: "12/13", character: "Anna", name: ".." }
const at = time.parse("2027-01-07T09:14:33Z") else panic("that's a time")

test "any copy is known by its path" (camera: Text, file: Text, contents: [u8]) {
  name = copy_name("{camera}/{file}", contents)
  expect is_own_file(copy_path(look, name)) and is_own_file(copy_path(look, timed_name(at, name)))
}

test "an original isn't taken for a copy" {
  expect not is_own_file(
    each(
      "IMG_202701070930.JPG",
      "A/DCIM/100/IMG_0002.JPG",
      "A/DCIM/100/IMG_20270107093000.JPG",
      "A/DCIM/100/IMG_anna-dry-001.JPG",
      "A/DCIM/A_ba7816bf8f01.d/scan",
      "A/{lock_file}",
    )
  )
}
