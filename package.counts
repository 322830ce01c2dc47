@./bench/project
=File_add#a7642322 b735604d 8388608 6c3f80
=Project_file#4057faae 922b26cc 1024 0001801b748ebb348e8251801b748ec6418e0a85801b748ec6418e0001801b748ee8fb8eabc38800018843af8882668ebb348e000080
=Project_new#1e219e73 395b2348 1 0aa3801b748ee8fb8ec6418e0001801b7492e8fb92c64192000080
=Project_ordinary_file#5162fc5e 015395da 1024 1cd680
=Writer_close#fed4f1eb 5e84bdeb 1048576 64d68015d780000180585b01000080000001
=Writer_declare#fac562fc 3e9940a3 2097152 75c280585b73000080
=Writer_function#e1758f8b 934962f7 262144 21e4801b7484c6418310dd80c6418023f380000179585b801b748b00058b585b8a585b85585b791b7485585b83585b83bb3485bb348b0000012a3280
=Writer_global#a3ecc3fd 4f99c18e 262144 2a3280
=Writer_local#a82112a1 1254aafb 2097152 585b80563180585b805c2501000280585b77ce7f80
=Writer_open#1119f420 4f99c18e 1048576 2a3280
=Writer_use#b310d0ad b0ecbe69 8388608 abc380000179000180c06d80ba8a73cb1080b07f7fcb107cb2327b1b74793e80795faa77b07f7700017900017c000180000080
=new_name#388bf003 ba5d8c5d 262144 0001803e8080c64178c641800001801b7487b85e86abc3800001782a3280
=skewed#ff4d3a88 cbf6ebe4 4194304 7ccc80
@./deferred
=DeferredUses_all_waiting#c8cb4921 8fd734dd 2048 585b801b7492c93b92a3b892403985bb3492585b801b74856986851b748d1b748d00018b00018b994f8dabc3852889853e80851b7401cb10012e1601253e01000185cb1085000185585b0100018500010110dd85000185585b01bb3485000080
=DeferredUses_count#2949ada9 b735604d 8388608 6c3f80
=DeferredUses_function_start#e2554951 4f99c18e 524288 2a3280
=DeferredUses_link_all#286e8aa6 214151de 131072 0001801b7484a9e183f080801b74846f5e83dbb583a3b87f02ba7da3b88300018210dd7e10dd7efb045fd5815f02ba0100015f3e807e43af011b747ef0807000017e10dd7e000170fc727ecad97e585b7eec7a7043af7e659f83000183585b013f7e83000080
=DeferredUses_new#b34239b2 00000000 2048 000080
=DeferredUses_preload#1fa6f657 1f20165f 1024 00018010dd870000800001871b7492cd6392cb1087000187585b010001871b7492ccc092
=Use_is_waiting#ac8fe2c5 f0e05795 1048576 22f780
@./name_key
=Hasher_new#fb6fb398 f1fc979a 2048 72ab80
=NameKey_is_long#6b74c67b afdcce09 4194304 b78280
=NameKey_text_position#bd61451d da199f80 1048576 cc7b80b78280000001
=NameKey_with_text_position#cbd98721 771a5515 131072 f29180
@./name_table
=NameTable_end_lookups#cdaa2244 00000000 2048 000080
=NameTable_is_large#d6bb2562 580693b2 1048576 c7c680
=NameTable_make_room#1da50458 2dcc3161 4096 0001801b748eee128ebb348ebb348e28da80585b803a9a801b748e3e808eebc5863e808edef985ebb18ed5818e02ba84ebc58ebb348e000080
=NameTable_new#810074d2 05b239f3 2048 396880
=NameTable_size#dc35362e b735604d 2048 6c3f80
=NameTable_slot_of_long_name#4b73c1b8 18368064 1048576 6f5e806e578010dd803e8080abe48000017c000280a3b87c02ba7b000080
=NameTable_unusual_text#dbd8f0d9 0db9f186 262144 3e808054dc802a3201
=Name_is_idle#e45aac41 c3c00b0b 1048576 c67e80
=keep_text#152dc709 b8fe6473 131072 42c980
=next_capacity#d0f2e985 17d202f2 4096 1b7480d71080b78280000001
=slots_for#7b1a0ac2 127c7e85 8192 d71080b78280000001
@./saved_values
=SavedValues_new#5b7ab01a 00000000 2048 000080
@./scopes
=SymbolTable_close#c86931d6 04c3bd11 2097152 10dd80585b011b7480f0808000010110dd8090e880a755801b7483547882c93b669e68686e576608c766000001dbd3661b746622735d000166000282b1767e1b74861b7486000184000184994f86abc37e28897e3e807e1b7401cb10012e1601253e0100017ecb107e00017e585b0100017e00017710dd7e00017e585b7710dd7ec93b7e000282b176771b747f1b747f00017d00017d994f7fabc3772889773e80771b7401cb10012e1601253e01000177cb1077000177585b0100017700017010dd77000177585b7010dd77c93b77000001bb3482000001000180585b01909d80000180585b01909d80000180585b01825180585b7c7027802e1601000180000280585b01000080000001
=SymbolTable_declare#25837cf8 d901b8ea 4194304 1b7480cdcb80000101000280cb938000017f00017c3b2880f0807d00017f648080dbb580a3b87d02ba7a00018010dd78000101db9b781b7478cbde019d7078585b783dfb800b3c721b747a1b747a000178000178994f7aabc3722889723e80721b7401cb10012e1601253e01000172cb1072000172585b0100017200016b10dd72000172585b6b10dd72c93b7200000100018010dd8010dd80d15a011b740100010100010110dd0110dd0143af01000001000380585b80585b0104378000017f10dd7c10dd7cfb046dd5816d02ba5a00016d3e807c43af741b747cf0807200017c10dd7c000172fc727ccad97c585b7cec7a7243af7ce63780fc7278e12680000180585b0110dd8010dd01585b01000101000080000001000072
=SymbolTable_defer#ed5fc0d3 83114eff 1048576 3e80801b747d1b747dcdcb7d00010100027dcb937d00017c0001773b287df0807a00017ba10d7d9fa57c10dd01585b0100010100007c10dd7f585b761b747fcdcb7f00010100027fcb937f00017e00017a3b287ff0807c00017d64807fdbb57fa3b87b02ba7800017f10dd77000101db9b771b7477cbde019d7077585b77a3b87f00017e10dd7a10dd7afb0462d5816202ba5b0001623e807a43af721b747af0807100017a10dd7a000171fc727acad97a585b7aec7a7143af7a4fa27f00017f585b0100007f
=SymbolTable_depth#b5ab58fb 00000000 16777216 000080
=SymbolTable_finish#845ad598 683d16f4 2048 abc380abc301585b0100000190e880c93b011b7401547801c93b019e68016e570108c701000001dbd3011b7401227301000101000201b176011b74011b7401000101000101994f01abc3012889013e80011b7401cb10012e1601253e01000101cb1001000101585b0100010100010110dd01000101585b0110dd01c93b01000201b176011b74011b7401000101000101994f01abc3012889013e80011b7401cb10012e1601253e01000101cb1001000101585b0100010100010110dd01000101585b0110dd01c93b01000001bb3401000001000101585b80909d80000180585b01909d80000180585b0104ab80
=SymbolTable_hoist#dbb1feed d68bbd5d 262144 1b7480cdcb80000101000280cb938000017f00017b3b2880f0807d00017e648080dbb580a3b87e02ba7a00018010dd78000101db9b781b7478cbde019d7078585b783dfb800b3c731b747b1b747b000179000179994f7babc3732889723e80721b7401cb10012e1601253e01000172cb1072000172585b0100017200016a10dd73000172585b6a10dd73c93b7300000100018010dd80aef0800b3c011b74011b7401000101000101994f01abc3012889013e80011b7401cb10012e1601253e01000101cb1001000101585b0100010100010110dd01000101585b0110dd01c93b0100000100018000017310dd8010dd80d15a011b740100010100010110dd0110dd0143af01000001000380585b01585b8004378000017f10dd7d10dd7dfb0464d5816502ba600001643e807d43af741b747df0807300017d10dd7d000173fc727dcad97d585b7dec7a7343af7de63780fc7201e12680000180585b0110dd8010dd80585b01000180000080000001000073
=SymbolTable_innermost#90b98bfb 18f5bbe9 524288 1b7480f08001000180000080
=SymbolTable_leave_function#5113017b d89d290d 524288 10dd80585b7c1b7480f0808000010110dd808676801b7486b944861b748e1b748e00018c00018c994f8eabc3862889863e80861b7401cb10012e1601253e01000186cb1086000186585b0100018600017c10dd86000186585b7c10dd86278986000001cb1080000180585b011b7480000179000180f080801b7484dbb584fc6e841b748c1b748c00018a00018a994f8cabc3842889843e80841b7401cb10012e1601253e01000184cb1084000184585b0100018400017b10dd84000184585b7b10dd84028d78000184bb3484cb1080000180585b01000080000001
=SymbolTable_new#f5a91b7f 5f6cb270 2048 6b7480
=SymbolTable_open_block#f335c2e6 400d4486 2097152 7e348000000193a2801ee380000001
=SymbolTable_open_function#5badbd8e 468a4bfd 524288 10dd80585b75c2ab80
=SymbolTable_resolve#9ec04a4f d2e8b17b 16777216 1b7480cdcb80000101000280cb938000017f00017c3b2880f0807d00017f648080dbb580a3b87902ba7900018010dd78000101db9b781b7478cbde019d7078585b786e5780000073d6a780000180585b0110dd80dc7c80000001
=SymbolTable_undo_in_batches#dc230714 bc3073d3 2048 2a49801b748348788300017d1b748bccc08b585b7d0001831b7490547890c93b8e9e68936e579208c792000001dbd38e1b749122739000018e000290b1768c1b74941b7494000192000192994f94abc38c28898c3e808c1b7401cb10012e1601253e0100018ccb108c00018c585b0100018c00018210dd8c00018c585b8210dd8cc93b8c000290b176901b74981b7498000196000196994f98abc3902889903e80901b7401cb10012e1601253e01000190cb1090000190585b0100019000018610dd90000190585b8610dd90c93b90000001bb349000000154c883bb3482000080
