// Rewrites the report under the built program, and checks what it draws.
import io
import ./driver { Driver }

const first_build: [u8] = embed "../demo/1.json"
const with_moment: [u8] = embed "../demo/2.json"
const lazy_chart: [u8] = embed "../demo/meta1.json"
const eager_chart: [u8] = embed "../demo/meta2.json"

fn main() {
  var program = Driver.start()
  program.wait_for("Waiting")
  io.save("report.json", first_build)
  program.wait_for("54.2 kB left")
  io.save("report.json", with_moment[..900])
  program.wait_for("Keeping build 1")
  io.save("report.json", with_moment)
  program.wait_for("src/delivery.js → moment/moment.js")
  program.press("i")
  program.wait_for("Every import of /checkout")

  io.save("report.json", lazy_chart)
  program.wait_for("src/home.js is a new page of 55.3 kB")
  io.save("report.json", eager_chart)
  program.wait_for("+81.0 kB src/pay.js → src/chart.js")
  program.wait_for("+100 B the bundler's own code")
  program.quit()
}
