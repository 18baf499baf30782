{
  "": 40962,
  "privilege": 37017,
  "denial": 41056,
  "drop": 38172,
  "answers": 60909,
  "answers privilege": 49273,
  "answers denial": 62122,
  "answers drop": 57718,
  "withdrawals": 3270664,
  "withdrawals privilege": 1402012,
  "withdrawals denial": 1998595,
  "withdrawals drop": 2237887,
  "withdrawals answers": 5254028,
  "withdrawals answers privilege": 2486166,
  "withdrawals answers denial": 3989389,
  "withdrawals answers drop": 4227161,
  "settlements": 708541,
  "settlements privilege": 387479,
  "settlements denial": 499632,
  "settlements drop": 537224,
  "settlements answers": 1015815,
  "settlements answers privilege": 579473,
  "settlements answers denial": 821426,
  "settlements answers drop": 857498,
  "settlements withdrawals": 4324160,
  "settlements withdrawals privilege": 1750408,
  "settlements withdrawals denial": 2649161,
  "settlements withdrawals drop": 2928953,
  "settlements withdrawals answers": 6994544,
  "settlements withdrawals answers privilege": 3207962,
  "settlements withdrawals answers denial": 5328475,
  "settlements withdrawals answers drop": 5606747,
  "grants": 1977739,
  "grants privilege": 1021437,
  "grants denial": 1160810,
  "grants drop": 1366432,
  "grants answers": 3196033,
  "grants answers privilege": 1691451,
  "grants answers denial": 2383544,
  "grants answers drop": 2587646,
  "grants withdrawals": 5527832,
  "grants withdrawals privilege": 2384030,
  "grants withdrawals denial": 3278873,
  "grants withdrawals drop": 3726695,
  "grants withdrawals answers": 8975786,
  "grants withdrawals answers privilege": 4286034,
  "grants withdrawals answers denial": 6737267,
  "grants withdrawals answers drop": 7183569,
  "grants settlements": 2643203,
  "grants settlements privilege": 1369641,
  "grants settlements denial": 1617264,
  "grants settlements drop": 1863386,
  "grants settlements answers": 4160677,
  "grants settlements answers privilege": 2219135,
  "grants settlements answers denial": 3140678,
  "grants settlements answers drop": 3385280,
  "grants settlements withdrawals": 6583008,
  "grants settlements withdrawals privilege": 2734106,
  "grants settlements withdrawals denial": 3931119,
  "grants settlements withdrawals drop": 4419441,
  "grants settlements withdrawals answers": 10717982,
  "grants settlements withdrawals answers privilege": 5009510,
  "grants settlements withdrawals answers denial": 8078033,
  "grants settlements withdrawals answers drop": 8564835,
  "objections": 6447770,
  "objections privilege": 6453148,
  "objections denial": 6631531,
  "objections drop": 5104553,
  "objections answers": 9507014,
  "objections answers privilege": 9513662,
  "objections answers denial": 11836645,
  "objections answers drop": 8188877,
  "objections withdrawals": 8183586,
  "objections withdrawals privilege": 8189124,
  "objections withdrawals denial": 8961147,
  "objections withdrawals drop": 6840369,
  "objections withdrawals answers": 12699270,
  "objections withdrawals answers privilege": 12706238,
  "objections withdrawals answers denial": 16905861,
  "objections withdrawals answers drop": 11387453,
  "objections settlements": 15030764,
  "objections settlements privilege": 5055832,
  "objections settlements denial": 9406955,
  "objections settlements drop": 9636547,
  "objections settlements answers": 25602128,
  "objections settlements answers privilege": 10640956,
  "objections settlements answers denial": 20002529,
  "objections settlements answers drop": 20230601,
  "objections settlements withdrawals": 19781880,
  "objections settlements withdrawals privilege": 6791808,
  "objections settlements withdrawals denial": 11926721,
  "objections settlements withdrawals drop": 12782513,
  "objections settlements withdrawals answers": 33456584,
  "objections settlements withdrawals answers privilege": 14021522,
  "objections settlements withdrawals answers denial": 25634355,
  "objections settlements withdrawals answers drop": 26488627,
  "objections grants": 11637756,
  "objections grants privilege": 5689454,
  "objections grants denial": 7748827,
  "objections grants drop": 8146449,
  "objections grants answers": 18016050,
  "objections grants answers privilege": 9407468,
  "objections grants answers denial": 14155561,
  "objections grants answers drop": 14551663,
  "objections grants withdrawals": 16327120,
  "objections grants withdrawals privilege": 7425238,
  "objections grants withdrawals denial": 10239121,
  "objections grants withdrawals drop": 11262943,
  "objections grants withdrawals answers": 25701154,
  "objections grants withdrawals answers privilege": 12758282,
  "objections grants withdrawals answers denial": 19647595,
  "objections grants withdrawals answers drop": 20669897,
  "objections grants settlements": 19599220,
  "objections grants settlements privilege": 6037658,
  "objections grants settlements denial": 11853281,
  "objections grants settlements drop": 12291403,
  "objections grants settlements answers": 33572694,
  "objections grants settlements answers privilege": 13583152,
  "objections grants settlements answers denial": 25856695,
  "objections grants settlements answers drop": 26293297,
  "objections grants settlements withdrawals": 24674504,
  "objections grants settlements withdrawals privilege": 7773442,
  "objections grants settlements withdrawals denial": 14536535,
  "objections grants settlements withdrawals drop": 15600857,
  "objections grants settlements withdrawals answers": 42029638,
  "objections grants settlements withdrawals answers privilege": 17126926,
  "objections grants settlements withdrawals answers denial": 31927609,
  "objections grants settlements withdrawals answers drop": 32990411,
  "rulings": 13243592,
  "rulings privilege": 7229300,
  "rulings denial": 8883033,
  "rulings drop": 9551725,
  "recalls": 6270386,
  "recalls privilege": 6273144,
  "recalls denial": 6118517,
  "recalls drop": 6111259
}
