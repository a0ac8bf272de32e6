sku,style,title,Color,Size,Hex,Barcode,price,quantity
T-RS,TEE,Classic Tee - Red S,Red,S,#c00,5000001,19.50,12
T-RM,TEE,Classic Tee - Red M,Red,M,#c00,5000002,19.50,7
T-BS,TEE,Classic Tee - Blue S,Blue,S,#00c,5000003,21.00,0
C-1,CAP,Wool Cap,Gray,,#999,5000004,14.00,30
