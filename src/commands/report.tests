test "a report, worked by hand" {
  var spent = Costs {}
  spent.charge(:timestamps, Cost { count: 2000, bytes: 1500 })
  spent.charge(:framing, Cost { count: 2, bytes: 500 })
  spent.charge_template("* up\n", Cost { count: 500, bytes: 300 })
  spent.charge_template("* \u{1b}[31mdown\n", Cost { count: 1500, bytes: 1200 })
  expect text(spent, 45_000, 1) == """
    45,000 bytes of log in 2,000 (22.5 to 1)

    bytes  share  count  bits each  part
    1,500  75.0%  2,000        6.0  timestamps
      500  25.0%      2     2000.0  headers and checksums

    bytes  share  lines  bits each  template
    1,200  60.0%  1,500        6.4  * \u{fffd}[31mdown

    """
}
