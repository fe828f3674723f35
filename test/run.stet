// Rewrites the report under the built program, and checks what it draws.
import io
import ./driver { Driver }

const first_build: [u8] = embed "../demo/1.json"
const with_moment: [u8] = embed "../demo/2.json"

fn main() {
  var program = Driver.start()
  program.wait_for("Waiting")
  io.save("report.json", first_build)
  program.wait_for("54.2 kB left")
  io.save("report.json", with_moment[..900])
  program.wait_for("Keeping build 1")
  io.save("report.json", with_moment)
  program.wait_for("src/delivery.js → moment/moment.js")
  program.press("i")
  program.wait_for("Every import of /checkout")
  program.quit()
}
