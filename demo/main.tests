const shop: [u8] = embed "shop.schema"

test "the sample's order is described with full names, defaults and comments" {
  schema = schemanote.parse([Source { name: "shop", text: try shop.utf8() }])
  expect section(schema, try schema.find("shop.Order")) == """
    ## `shop.Order`
    What a customer has asked for.

    - 1 `id: u64` `@shop.json_name("order_id")`
    - 2 `state: shop.Order.State = .open`
    - 4 `lines: shop.Page<shop.Order.Line> = \{}`
    - 5 `payment: shop.Payment = .on_account(\{days: 30})`
    - 6 `replaces: shop.Order?` The order that this one corrects.

    """
}
