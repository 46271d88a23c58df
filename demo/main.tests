import system { FakeLog, FakeStdout }

test "the demo draws each step of its visit" {
  var stdout = FakeStdout.new()
  code = with Console = edit stdout, Log = FakeLog.new() { main() }
  expect code == 0
  expect stdout.out.utf8_lossy().trim_end() == """
    start          |[lamp______][armchair_____][so| o... preload vase rug
    wait 5s        |[sofa__________________][vase_| .o.. preload desk rug lamp armchair
    point for 60s  |[sofa__________________][vase_| .o.. preload desk rug lamp armchair
    drag right     |ir_____][sofa_________________| .o.. preload vase desk rug lamp
    let go         |[lamp______][armchair_____][so| o... preload vase rug
    press last dot |__________][lamp______][armcha| ...o preload sofa vase desk
    arrive         |[rug_______________][lamp_____| ...o preload armchair sofa vase desk
    remove sofa    |[rug_______________][lamp_____| ..o  preload armchair vase desk
    leave for 5s   |[lamp______][armchair_____][va| o..  preload desk rug
    """
}
