expect Group.read("3:20h:400") == Change { office: 2, at: 20h, net: 400 }
expect Group.read("1:0s:-1000000") == Change { office: 0, at: 0s, net: -1_000_000 }
expect Group.read("1:90.5s:1000000") == Change { office: 0, at: 90.5s, net: 1_000_000 }

expect Group.read(each("", "3", "3:20h", "3:20h:4:5", "0:1h:5", "-1:1h:5", "x:1h:5")) is none
expect Group.read("3:{each("", "20", "-1s", "1h..2h")}:5") is none
expect Group.read("3:1h:{each("", "-", "0", "-0", "1000001", "-1000001")}") is none
expect Group.read("3:1h:{each("+5", "--5", "1.5", "1,200", "1e3", "9".repeat(30))}") is none

test "a group reads back as it's written" (group: Group) { expect Group.read("{group}") == group }
