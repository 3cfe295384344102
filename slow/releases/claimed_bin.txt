type Sorted is Bytes { low: Int, high: Int }
  claim @low <= @high
