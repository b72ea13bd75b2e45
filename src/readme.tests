// The example in README.md, keyed just as it's shown there.
import ./clerk { Clerk, as_one_line, credit, erase, list, save }
import ./samples { demo_disk }

with Fs, Disk, FileInfo, FileControl = demo_disk()

test "the README's example runs as shown" {
  var clerk = Clerk.new()
  screen = clerk.press("vis\rpap\rFV/1/2027\r5.1.2027\r\r3000\rpaper\r50\r\r3000")
  expect clerk.app.lines?.chosen()?.label() == "4501/1"
  expect screen.contains("50 CTN = 250 PCS: 200 from PZ-101, 50 from PZ-108")
  expect clerk.press("\r{save}\r").contains("FV/1/2027 is saved as invoice #1: Ready for approval.")

  expect clerk.press("\rpap\rfv 1-2027\r").contains("Repeated number")
  _ = clerk.press("{erase}FV/2/2027\r5.1.2027\r4501\r1900\rpaper\r150\rpcs\r1900\r")
  review = as_one_line(clerk.press(save))
  expect review.contains("differs by +100.00") and review.contains("no receipt for 50 PCS")
  expect clerk.press("\r").contains("invoice #2: Held.")

  _ = clerk.press("{list}{credit}KOR/1/2027\r7.1.2027\r700\r50\r700\r")
  expect as_one_line(clerk.press("{save}\r"))
    .contains("#2.1: Ready for approval. Invoice #2 is ready.")
  expect clerk.press(list).contains("1 200.00 of 1 900.00 is left to pay")
}
