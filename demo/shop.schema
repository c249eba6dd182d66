namespace shop;

// The name to use in JSON, if it differs.
annotation json_name: text;

// One page of a longer list.
record Page<T> {
  1 items: list<T> = [];
  2 next_token: text?;  // Absent on the last page.
}

// What a customer has asked for.
record Order {
  reserved 3, 10 to 19, "coupon";

  @json_name("order_id")
  1 id: u64;
  2 state: State = .open;
  4 lines: Page<Line> = {};
  5 payment: Payment = .on_account({days: 30});
  6 replaces: Order?;  // The order that this one corrects.

  enum State { 0 open; 1 shipped; }

  record Line {
    1 sku: text;
    2 count: u16 = 1;
  }
}

variant Payment {
  1 cash;
  2 on_account: Terms;

  record Terms { 1 days: u8; }
}
