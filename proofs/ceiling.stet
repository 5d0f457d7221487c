// Why a ceiling's pieces are right.

part of ceiling

spec fn are_in_order(tops: [Top]) -> Bool {
  (every top in tops { top.early <= top.late and top.value == top.value })
    and every later in 0..tops.size {
      every earlier in 0..later {
        tops[earlier].early <= tops[later].early and tops[earlier].late <= tops[later].late
      }
    }
}

// Each is a box that has begun and not ended, and is lower than the ones before it, but ends no
// sooner. Each other such box is no higher than one of them that lasts as long.
spec fn are_contenders(contenders: [Top], tops: [Top], begun: Int, time: F64) -> Bool {
  (every each in contenders {
    time <= each.late and any i, top in tops { i < begun and identical(top, each) }
  })
    and (every later in 0..contenders.size {
      every earlier in 0..later {
        contenders[later].value < contenders[earlier].value
          and contenders[earlier].late <= contenders[later].late
      }
    })
    and every i, top in tops {
      if i < begun and time <= top.late {
        any each in contenders { top.value <= each.value and top.late <= each.late }
      }
    }
}

proof fn a_box_joins(contenders: [Top], kept: Int, tops: [Top], begun: Int, time: F64) {
  require are_in_order(tops), 0 <= begun < tops.size, 0 <= kept <= contenders.size
  require are_contenders(contenders, tops, begun, time), time <= tops[begun].late
  require every i in kept..contenders.size { contenders[i].value <= tops[begun].value }
  require if kept > 0 { not (contenders[kept - 1].value <= tops[begun].value) }

  claim are_contenders(contenders[..kept] + [tops[begun]], tops, begun + 1, time)
}
