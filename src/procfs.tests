expect devpts_inode((136 << 8) + 2) == 5
expect devpts_inode((1 << 20) + (136 << 8) + 44) == 303
