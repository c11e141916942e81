Ùƒs…