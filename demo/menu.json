{
  "name_th": "ครัวป้าแดง",
  "owner_phone": "081-000-0000",
  "dishes": [
    {"sku": 1, "name_th": "ผัดไทย", "baht": 60.00, "in_stock": true, "note": "ถั่วแยกใส่ถุง"},
    {"sku": 2, "name_th": "ปูผัดผงกะหรี่", "baht": 320.00, "in_stock": false, "note": "ปูมาวันศุกร์"},
    {"sku": 3, "name_th": "ต้มยำกุ้ง", "baht": 120.00, "in_stock": true, "note": "มะนาวใส่ทีหลัง"}
  ]
}
