.price { display: inline-block; width: 7rem; text-align: end }
